import math { pi }
import test_tabs { css, wait }
import ./helpers { badge_color, click_place, color_of, dealt, open_shift, pause_at }
import ./rules/levels { Level }
import ./rules/vector { Vector, polar }

with test_tabs

test "clicking a guest follows them, and clicking the buffet follows nobody" {
  set_time_limit(2m)
  tab = open_shift()
  tab.resize(each(1280, 390), 900)
  round = dealt(:coffee)
  pause_at(tab, 0)
  for i in [0, round.stray(), 13] {
    guest = round.guests[i]
    halo = guest.start - polar(guest.facing, 0.54)
    expect color_of(tab, halo).a < 100
    click_place(tab, guest.start)
    expect tab.texts(css("#suspect"))
      == ["{guest.name} {Level.coffee.conventions(1).of(guest.badge)} badge"]
    expect color_of(tab, halo).a == 255
  }

  click_place(tab, Vector {})
  expect tab.is_visible("Who has the wrong badge?") and tab.is_disabled("Rule out")
}

test "a click finds a guest where they are now" {
  tab = open_shift()
  round = dealt(:coffee)
  pause_at(tab, 40)
  click_place(tab, round.tape.frames[400][5].place)
  expect tab.texts(css("#suspect strong")) == [round.guests[5].name]
}

test "the arrows go round the guests in both directions" {
  tab = open_shift()
  guests = dealt(:coffee).guests
  for (button, guest) in [("Previous guest", 13), ("Next guest", 0), ("Next guest", 1)] {
    tab.click(button)
    expect tab.texts(css("#suspect strong")) == [guests[guest].name]
  }
}

test "the suspect's bar says the same of the stray as of anyone else with that badge" {
  tab = open_shift()
  for guest in dealt(:coffee).guests {
    tab.press("n")
    expect tab.texts(css("#suspect"))
      == ["{guest.name} {Level.coffee.conventions(1).of(guest.badge)} badge"]
    expect tab.attribute(css("#suspect .pin"), "aria-label") == "{guest.badge.name} badge"
    expect tab.is_enabled("Rule out") and tab.is_enabled("Accuse")
  }
}

test "a guest who is ruled out fades, until they're ruled back in" {
  tab = open_shift()
  round = dealt(:coffee)
  pause_at(tab, 0)
  vivid = badge_color(tab, round, 0, 0)
  tab.click("Next guest")
  tab.click("Rule out")
  wait(400ms)
  expect badge_color(tab, round, 0, 0) != vivid and badge_color(tab, round, 1, 0).a == 255
  tab.click("Rule back in")
  wait(400ms)
  expect badge_color(tab, round, 0, 0) == vivid
}

test "the guest who is being followed leaves footprints" {
  tab = open_shift()
  frames = dealt(:coffee).tape.frames
  second_step = frames.first_where(poses => poses[0].walked >= 1.0) else panic("nobody walked")
  footprint = second_step[0].place + polar(second_step[0].facing + pi / 2.0, 0.1)
  pause_at(tab, 3)
  expect color_of(tab, footprint).a == 0
  tab.click("Next guest")
  wait(400ms)
  expect 100 < color_of(tab, footprint).a < 153
}

test "a guest who has been ruled out still is after a reload" {
  tab = open_shift()
  for key in ["n", "x"] { tab.press(key) }
  tab.reload()
  tab.press("n")
  expect tab.is_visible("Rule back in")
}
