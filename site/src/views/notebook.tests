import test_tabs { BrowserTab, css, wait }
import ../helpers {
  dealt, follow, open_beside, open_level, open_shift, saved_text, stop_of, stops_of, store, tail,
  take_clean_sheet,
}
import ../rules/attempt { Attempt }

with test_tabs

const three_tailed = Attempt { tails: ["Felix", "Mabel", "Lupe"] }

fn open_notebook(attempt: Attempt) -> BrowserTab {
  tab = open_level(:coffee, current: attempt)
  tab.click("Notebook")
  tab
}

test "the notebook has the tailed guests' figures and stops, in the order tailed" {
  set_time_limit(2m)
  tab = open_shift()
  tab.click("Notebook")
  expect tab.has_text(css(".notebook"), "Your notebook is empty")
  tab.click("Cards")
  for name in ["Felix", "Mabel"] { tail(tab, name) }
  expect tab.is_visible("1 tail left.")
  expect tab.texts(css("th")) == ["Guest", "Spacing", "Pauses", "Company", "Route", "Pace"]
  expect tab.texts(css("tbody tr"))
    == ["Felix 0.94 m 16.7 s 3.2 74% 2.1 m/s", "Mabel 0.94 m 17.0 s 3.8 65% 2.1 m/s"]
  expect tab.is_visible("Route is 0% at the buffet, 100% at the walls.")
  expect stops_of(tab, "Mabel") == [
    "12.8 s chat of 2 at 4.9 s",
    "18.8 s chat of 5 at 25.5 s",
    "19.5 s chat of 4 at 53.5 s",
    "7.5 s chat of 2 at 82.5 s unfinished",
  ]

  follow(tab, "Lupe")
  for key in ["x", "t"] { tab.press(key) }
  expect tab.texts(css(".strip h3"))
    == ["Felix Mimes badge", "Mabel Retired Spies badge", "Lupe Retired Spies badge"]
  expect stops_of(tab, "Lupe") == [
    "6.3 s chat of 2 at 2.2 s",
    "14.2 s alone at 25.4 s",
    "3.2 s chat of 2 at 54.5 s",
    "7.8 s chat of 2 at 70.5 s",
    "0.1 s alone at 89.9 s unfinished",
  ]

  tab.click("Cards")
  expect tab.is_visible("Worth ★★★")
  helpers.accuse(tab, dealt(:coffee), 0)
  tab.click("Notebook")
  expect tab.count(css(".strip")) == 3
  tab.click("Next round")
  tab.click("Notebook")
  expect tab.has_text(css(".notebook"), "Your notebook is empty")
    and tab.is_visible("3 tails left.")
}

test "a strip is on the tape's time scale" {
  tab = open_notebook(Attempt { tails: ["Mabel"] })
  (track, bars) = (tab.bounding_box(css(".track")), tab.bounding_boxes(css(".bar")))
  expect bars.size == 4
  for i, (start, length) in [(4.9, 12.8), (25.5, 18.8), (53.5, 19.5), (82.5, 7.5)] {
    expect (90.0 * (bars[i].x - track.x) / track.width).is_near(start, 0.05)
    expect (90.0 * bars[i].width / track.width).is_near(length, 0.05)
  }
}

test "choosing a stop follows its guest from its start, still paused or playing" {
  set_time_limit(2m)
  tab = open_notebook(three_tailed)
  tab.click("Pause")
  follow(tab, "Felix")
  tab.click(stop_of("Lupe", 2))
  wait(1s)
  expect tab.texts(css("#suspect strong")) == ["Lupe"]
  expect tab.value("Time") == "25.4" and tab.is_visible("Play")

  tab.click(css("[aria-label='Felix’s stops'] .bar:first-child"))
  expect tab.texts(css("#suspect strong")) == ["Felix"] and tab.value("Time") == "11.3"

  tab.click("Play")
  tab.press_in(stop_of("Mabel", 3), "enter")
  wait(1s)
  expect tab.texts(css("#suspect strong")) == ["Mabel"] and tab.texts(css(".clock")) == ["0:54"]
}

// The notebook's words, without the guest's name or any number.
fn wording(name: Str) -> Text {
  tab = open_notebook(Attempt { tails: [name] })
  shown = tab.texts(css(".notebook")).join("").replace(name, "")
  tab.close()
  shown.bytes.filter(byte => not byte.is_digit()).utf8_lossy()
}

test "the stray's entry says nothing that an innocent guest's doesn't" {
  // Like Mabel, Ravi has a blue badge and is never alone, but he makes one more stop.
  expect wording("Mabel") == wording("Ravi").replace("badge . s chat of  at . s", "badge")
}

test "a tab that has missed the third tail can't give up a fourth guest" {
  set_time_limit(2m)
  tab = open_notebook(Attempt { tails: ["Felix", "Mabel"] })
  before = saved_text(tab)
  tail(tab, "Lupe")
  after = saved_text(tab)

  // The other tab opens on the older save, and doesn't hear that it has been replaced.
  store(tab, before, is_heard: false)
  other = open_beside()
  follow(other, "Rosa")
  store(other, after, is_heard: false)
  expect other.texts(css("#tails-left")) == ["1 left"]
  always(
    () => not [tab, other].any(either => either.has_text(css(".papers"), "Rosa")),
    () => {
      if each(true, false) { other.click("Tail") } else { other.press("t") }
      other.press("t")
    },
  )
  for either in [tab, other] {
    expect either.texts(css("tbody td:first-child")) == ["Felix", "Mabel", "Lupe"]
  }
}

test "after a clean sheet the notebook lists only the guests tailed since, in that order" {
  set_time_limit(2m)
  tab = open_shift()
  tail(tab, "Felix")
  take_clean_sheet(tab)
  for _ in 0..2 {
    tab.click("Notebook")
    expect tab.has_text(css(".notebook"), "Your notebook is empty") and tab.count(css("table")) == 0
    expect tab.texts(css("#tails-left")) == ["2 left"]
    tab.reload()
  }

  for name in ["Mabel", "Felix"] { tail(tab, name) }
  expect tab.texts(css("tbody tr"))
    == ["Mabel 0.94 m 17.0 s 3.8 65% 2.1 m/s", "Felix 0.94 m 16.7 s 3.2 74% 2.1 m/s"]
  expect tab.is_visible("1 tail left.")
}

test "a clean sheet gives up no fourth guest, though the three can be tailed again" {
  set_time_limit(2m)
  tab = open_notebook(three_tailed)
  take_clean_sheet(tab)
  for _ in 0..2 {
    follow(tab, "Rosa")
    tab.press("t")
    tab.click("Notebook")
    expect tab.is_disabled("Tail") and tab.count(css("table")) == 0
    expect tab.is_visible(
      "0 tails left. A guest from before your clean sheet can be tailed again without one."
    )
    tab.reload()
  }

  tail(tab, "Lupe")
  expect tab.texts(css("tbody td:first-child")) == ["Lupe"]
  take_clean_sheet(tab)
  follow(tab, "Rosa")
  tab.click("Accuse")
  tab.click("Notebook")
  expect tab.texts(css(".notebook")) == ["You tailed nobody after your clean sheet."]
}
