// What a reload keeps, and what a second tab can and can't do.
import test_tabs { BrowserTab, css }
import ./helpers {
  accuse, an_innocent, dealt, open_beside, open_game, open_level, open_shift, saved_text, store,
}
import ./rules/levels { Level }
import ./saves { missed, played, save_at }

with test_tabs

// All that the page shows of the player's work, including what it offers to do with each guest.
fn work_shown(tab: BrowserTab, headcount: Int) -> List<Text> {
  var shown = tab.texts(css(".masthead, .sidebar"))
  for _ in 0..headcount {
    tab.press("n")
    shown += tab.texts(css(".action-bar"))
  }

  shown.sorted()
}

test "whatever a player has done outlasts a reload, and a link asks before it's lost" {
  set_time_limit(3m)
  (party, buttons) = each(
    (Level.coffee, "Next guest, Rule out, Next guest, Rule out, Rule back in"),
    (Level.coffee, "Next guest, Accuse"),
    (Level.luncheon, "Previous guest, Rule out, Buy a tip for a star, Next guest, Rule out"),
  )
  tab = open_level(party)
  for button in buttons.split_text(", ") { tab.click(button) }
  work = work_shown(tab, party.headcount)
  tab.reload()
  expect work_shown(tab, party.headcount) == work
  tab.visit("/?shift=2")
  tab.click("Keep mine")
  expect work_shown(tab, party.headcount) == work
}

test "neither a reload nor a second tab gives a second guess" {
  set_time_limit(2m)
  tab = open_shift()
  other = open_beside()
  first = dealt(:coffee)
  accuse(tab, first, an_innocent(first))
  expect other.has_text(css("#verdict"), "most offended")
  tab.reload()
  expect tab.has_text(css("#verdict"), "most offended")
}

test "two open tabs can take turns, and neither's moves are lost" {
  set_time_limit(2m)
  tab = open_level(:luncheon)
  other = open_beside()
  for key in ["n", "x"] { tab.press(key) }
  for key in ["p", "x"] { other.press(key) }
  tab.click("Buy a tip for a star")
  tab.press("p")
  other.press("n")
  expect tab.is_visible("Rule back in") and other.is_visible("Rule back in")
  expect other.texts(css(".stakes .stars")) == ["★★☆"]
}

test "an accusation in a tab that's out of date isn't counted against a later round" {
  tab = open_shift()
  store(tab, save_at(:luncheon), is_heard: false)
  accuse(tab, dealt(:coffee), 0)
  tab.reload()
  expect tab.is_visible("Luncheon") and tab.is_visible("Accuse")
}

test "a tip that's bought in a tab that's out of date doesn't cost a later round a star" {
  set_time_limit(2m)
  tab = open_level(:luncheon)
  store(tab, save_at(:tea), is_heard: false)
  tab.click("Buy a tip for a star")
  expect tab.is_visible("Afternoon tea")
  tab.reload()
  expect tab.is_visible("Afternoon tea") and tab.texts(css(".stakes .stars")) == ["★★★"]
}

test "moving on in a tab that's out of date doesn't skip a later round's reveal" {
  set_time_limit(2m)
  tab = open_shift()
  accuse(tab, dealt(:coffee), 0)
  store(tab, save_at(:luncheon, current: missed), is_heard: false)
  tab.click("Next round")
  tab.reload()
  expect tab.texts(css("#verdict strong")) == ["Ada is most offended. It was Zev."]
}

test "an old report's button doesn't wipe a shift that another tab has begun since" {
  tab = open_game(save: played(2, 15))
  store(tab, save_at(:tea), is_heard: false)
  tab.click("Start a new shift")
  expect tab.is_visible("Afternoon tea")
}

test "no move from a tab that has missed another's changes the save" {
  set_time_limit(3m)
  (moves, button) = each(
    (3, "Buy a tip for a star"),
    (3, "Accuse"),
    (5, "Next round"),
    (14, "Finish the shift"),
    (15, "Start a new shift"),
  )
  newer = each(played(1, (moves + 1) % 16), played(1, (moves + 3) % 16), played(2, moves))
  tab = open_game(save: played(1, moves), frame_rate: 2)
  tab.press("n")
  store(tab, newer, is_heard: false)
  tab.click(button)
  expect saved_text(tab) == newer
}
