// A round has three tails, whatever is reloaded or opened.
import test_tabs
import ./helpers { follow, open_beside, open_level, open_shift, saved_in, tail, tails_left }
import ./rules/attempt { Attempt }

with test_tabs

test "a round has three tails, which cost nothing and are never returned" {
  set_time_limit(2m)
  tab = open_shift()
  expect tails_left(tab) == "3 left" and tab.is_disabled("Tail")
  for name in ["Felix", "Mabel", "Felix"] { tail(tab, name) }
  expect tails_left(tab) == "1 left"

  follow(tab, "Lupe")
  for key in ["x", "t"] { tab.press(key) }
  follow(tab, "Felix")
  tab.press("x")
  for _ in 0..2 {
    follow(tab, "Rosa")
    tab.press("t")
    expect tails_left(tab) == "0 left" and tab.is_disabled("Tail")
    expect saved_in(tab).shift.current.tails == ["Felix", "Mabel", "Lupe"]
    tab.reload()
  }

  follow(tab, "Mabel")
  tab.click("Accuse")
  expect tab.is_visible("★ 3")
  tab.click("Next round")
  expect tab.is_visible("Luncheon") and tails_left(tab) == "3 left"
}

test "a link to the shift under way keeps its tails, and one to another starts with none" {
  set_time_limit(2m)
  tab = open_level(:coffee, current: Attempt { tails: ["Felix"] })
  tab.visit("/?shift=1")
  expect tails_left(tab) == "2 left"
  tab.visit("/?shift=2")
  tab.click("Start it")
  expect tails_left(tab) == "3 left"
}

test "following a link in a second tab doesn't return the tails that the first has used" {
  set_time_limit(2m)
  tab = open_level(:luncheon)
  tab.visit("/?shift=2")
  other = open_beside(address: "/?shift=2")
  tab.click("Start it")
  for key in ["n", "t"] { tab.press(key) }
  other.click("Start it")
  expect tails_left(tab) == "2 left" and tails_left(other) == "2 left"
}
