import test_tabs { css, role, wait }
import ./helpers { badge_color, blue, dealt, gold, open_game, open_shift, pause_at }

with test_tabs

test "the tape plays, pauses, speeds up and loops" {
  tab = open_shift()
  wait(3500ms)
  tab.click("Pause")
  wait(2s)
  expect tab.texts(css(".clock")) == ["0:03"]

  tab.click("4×")
  tab.click("Play")
  wait(2s)
  expect tab.texts(css(".clock")) == ["0:11"]

  pause_at(tab, 90)
  expect tab.texts(css(".clock")) == ["1:30"]
  tab.click("Play")
  wait(1s)
  expect tab.texts(css(".clock")) == ["0:03"]
}

test "every guest is drawn where the tape has them, in the badge that they wear" {
  set_time_limit(2m)
  tab = open_shift()
  tab.resize(each(1280, 390), 800, pixel_ratio: 2.0)
  round = dealt(:coffee)
  for seconds in [31, 0] {
    pause_at(tab, seconds)
    for i, guest in round.guests {
      expect badge_color(tab, round, i, seconds) == (if guest.badge == :gold { gold } else { blue })
    }
  }
}

test "the guests stay in place after a zoom that leaves the canvas as many pixels as before" {
  (tab, round) = (open_shift(), dealt(:coffee))
  for (width, ratio) in [(829, 1.0), (668, 1.25), (829, 1.0)] {
    tab.resize(width, 1000, pixel_ratio: ratio)
    pause_at(tab, 0)
    expect tab.attribute(css("#party"), "width") == "805"
    for i, guest in round.guests {
      expect badge_color(tab, round, i, 0) == (if guest.badge == :gold { gold } else { blue })
    }
  }
}

test "the tape waits for someone who has asked for less motion" {
  tab = open_game(with_less_motion: true)
  wait(1500ms)
  expect tab.is_visible("Play") and tab.texts(css(".clock")) == ["0:00"]
}

test "scrubbing pauses the tape" {
  tab = open_shift()
  tab.type("Time", "20")
  wait(2s)
  expect tab.texts(css(".clock")) == ["0:20"]
}

test "the reveal leaves the tape as it is, and the next round keeps only its speed" {
  set_time_limit(2m)
  tab = open_shift()
  tab.click("2×")
  pause_at(tab, 40)
  helpers.follow(tab, "Mabel")
  for button in ["Accuse", "Notebook"] { tab.click(button) }
  wait(1s)
  expect tab.texts(css(".clock")) == ["0:40"] and tab.is_visible("Play")
  expect tab.texts(css(".notebook")) == ["You tailed nobody in this round."]

  tab.click("Next round")
  expect tab.is_visible("Luncheon")
    and tab.attribute(role(:tab, "Cards"), "aria-selected") == "true"
  expect tab.texts(css(".clock")) == ["0:00"] and tab.is_visible("Pause")
  wait(3300ms)
  expect tab.texts(css(".clock")) == ["0:06"] and tab.attribute("2×", "aria-pressed") == "true"
  tab.reload()
  expect tab.attribute("1×", "aria-pressed") == "true"
}
