import math { pi }
import test_tabs { css, wait }
import ./helpers {
  badge_color, click_place, color_of, dealt, open_beside, open_level, open_shift, pause_at,
  ruled_out_names, saved_text, store, take_clean_sheet,
}
import ./rules/attempt { Attempt }
import ./rules/levels { Level }
import ./rules/vector { Vector, polar }
import ./saves { ambling, judged, missed, save_at, save_of }

with test_tabs

test "clicking a guest follows them, and clicking the buffet follows nobody" {
  set_time_limit(2m)
  tab = open_shift()
  tab.resize(each(1280, 390), 900)
  round = dealt(:coffee)
  pause_at(tab, 0)
  for i in [0, round.stray(), 13] {
    guest = round.guests[i]
    halo = guest.start - polar(guest.facing, 0.54)
    expect color_of(tab, halo).a < 100
    click_place(tab, guest.start)
    expect tab.texts(css("#suspect"))
      == ["{guest.name} {Level.coffee.conventions(1).of(guest.badge)} badge"]
    expect color_of(tab, halo).a == 255
  }

  click_place(tab, Vector {})
  expect tab.is_visible("Who has the wrong badge?") and tab.is_disabled("Rule out")
}

test "a click finds a guest where they are now" {
  tab = open_shift()
  round = dealt(:coffee)
  pause_at(tab, 40)
  click_place(tab, round.tape.frames[400][5].place)
  expect tab.texts(css("#suspect strong")) == [round.guests[5].name]
}

test "the arrows go round the guests in both directions" {
  tab = open_shift()
  guests = dealt(:coffee).guests
  for (button, guest) in [("Previous guest", 13), ("Next guest", 0), ("Next guest", 1)] {
    tab.click(button)
    expect tab.texts(css("#suspect strong")) == [guests[guest].name]
  }
}

test "the suspect's bar says the same of the stray as of anyone else with that badge" {
  tab = open_shift()
  for guest in dealt(:coffee).guests {
    tab.press("n")
    expect tab.texts(css("#suspect"))
      == ["{guest.name} {Level.coffee.conventions(1).of(guest.badge)} badge"]
    expect tab.attribute(css("#suspect .pin"), "aria-label") == "{guest.badge.name} badge"
    expect tab.is_enabled("Rule out") and tab.is_enabled("Accuse")
  }
}

test "a guest who is ruled out fades, until they're ruled back in" {
  tab = open_shift()
  round = dealt(:coffee)
  pause_at(tab, 0)
  vivid = badge_color(tab, round, 0, 0)
  tab.click("Next guest")
  tab.click("Rule out")
  wait(400ms)
  expect badge_color(tab, round, 0, 0) != vivid and badge_color(tab, round, 1, 0).a == 255
  tab.click("Rule back in")
  wait(400ms)
  expect badge_color(tab, round, 0, 0) == vivid
}

test "the guest who is being followed leaves footprints" {
  tab = open_shift()
  frames = dealt(:coffee).tape.frames
  second_step = frames.first_where(poses => poses[0].walked >= 1.0) else panic("nobody walked")
  footprint = second_step[0].place + polar(second_step[0].facing + pi / 2.0, 0.1)
  pause_at(tab, 3)
  expect color_of(tab, footprint).a == 0
  tab.click("Next guest")
  wait(400ms)
  expect 100 < color_of(tab, footprint).a < 153
}

test "a guest who has been ruled out still is after a reload" {
  tab = open_shift()
  for key in ["n", "x"] { tab.press(key) }
  tab.reload()
  tab.press("n")
  expect tab.is_visible("Rule back in")
}

test "a clean sheet asks first, and then clears the marks and rewinds the tape for nothing" {
  set_time_limit(3m)
  tab = open_shift()
  expect tab.is_disabled("Clean sheet")
  for name in ["Felix", "Jun", "Mabel"] {
    helpers.follow(tab, name)
    tab.click("Rule out")
  }

  helpers.follow(tab, "Lupe")
  for button in ["Highlight the Mimes", "4×"] { tab.click(button) }
  pause_at(tab, 40)
  cards = tab.texts(css(".crowd"))
  for by_escape in [false, true] {
    tab.click("Clean sheet")
    expect tab.is_visible("Wipe your notes for this round?")
    if by_escape { tab.press("escape") } else { tab.click("Keep them") }
    wait(600ms)
    expect not tab.is_visible("Wipe them") and tab.texts(css("#suspect strong")) == ["Lupe"]
    expect ruled_out_names(tab, :coffee) == ["Felix", "Jun", "Mabel"]
    expect tab.attribute("Highlight the Mimes", "aria-pressed") == "true"
    expect tab.value("Time") == "40" and tab.is_visible("Play")
    expect tab.attribute("4×", "aria-pressed") == "true"
  }

  take_clean_sheet(tab)
  expect tab.is_visible("Who has the wrong badge?") and tab.is_disabled("Clean sheet")
  expect tab.attribute("Highlight the Mimes", "aria-pressed") == "false"
  expect tab.value("Time") == "0" and tab.is_visible("Play")
  expect tab.attribute("4×", "aria-pressed") == "true" and tab.texts(css(".crowd")) == cards
  expect ruled_out_names(tab, :coffee).is_empty()
  helpers.follow(tab, "Mabel")
  tab.click("Accuse")
  expect tab.is_visible("★ 3") and not tab.is_visible("Clean sheet")
}

test "a clean sheet can be had again and again by the keyboard, and the tape plays on" {
  set_time_limit(2m)
  tab = open_shift()
  for _ in 0..3 {
    for key in ["l", "l", "n", "x"] { tab.press(key) }
    tab.press_in("Clean sheet", "enter")
    tab.press_in("Wipe them", "enter")
    wait(2500ms)
    expect tab.is_disabled("Clean sheet") and tab.is_visible("Worth ★★★")
    expect tab.texts(css(".clock")) == ["0:02"] and tab.is_visible("Pause")
  }
}

const with_hunch = Attempt { hunches: [ambling] }

test "any one note is enough for a clean sheet, but a tip, a highlight or a wiped tail isn't" {
  set_time_limit(2m)
  noted = each(Attempt { ruled_out: ["Bea"] }, Attempt { tails: ["Bea"] }, with_hunch)
  tab = open_level(:gala, current: noted)
  take_clean_sheet(tab)
  for button in ["Next guest", "Highlight the Hypnotists", "Buy a tip for a star"] {
    tab.click(button)
  }

  expect tab.is_disabled("Clean sheet")
  tab.reload()
  expect tab.is_disabled("Clean sheet")
}

test "the question of a clean sheet is withdrawn when another tab accuses" {
  set_time_limit(2m)
  tab = open_level(:luncheon, current: with_hunch)
  other = open_beside()
  tab.click("Clean sheet")
  expect tab.is_visible("Wipe them")
  helpers.follow(other, "Gus")
  other.click("Accuse")
  wait(1s)
  expect not tab.is_visible("Wipe them") and tab.is_visible("Right, for a rosette")

  other.click("Next round")
  helpers.follow(other, "Olga")
  other.click("Rule out")
  expect not tab.is_visible("Wipe them") and tab.is_visible("Afternoon tea")
  expect ruled_out_names(tab, :tea) == ["Olga"]
  expect helpers.saved_in(tab).shift.earlier[1].rosettes() == 1
}

test "the question of a clean sheet is withdrawn when another tab leaves, even if it comes back" {
  set_time_limit(2m)
  tab = open_level(:coffee, current: Attempt { ruled_out: ["Felix"] })
  other = open_beside()
  tab.click("Clean sheet")
  other.visit("/?shift=2")
  expect tab.is_visible("Wipe them")
  other.click("Start it")
  other.visit("/?shift=1")
  for key in ["n", "x"] { other.press(key) }
  expect not tab.is_visible("Wipe them") and ruled_out_names(tab, :coffee) == ["Felix"]

  take_clean_sheet(tab)
  expect ruled_out_names(other, :coffee).is_empty()
}

test "the question of a clean sheet isn't carried over to a replay that its tab slept through" {
  set_time_limit(2m)
  is_heard = each(true, false)
  tab = open_level(:coffee, current: Attempt { ruled_out: ["Felix"] })
  tab.click("Clean sheet")
  replay = save_of([Attempt { ruled_out: ["Felix"] }], serial: 2)
  store(tab, replay, is_heard: is_heard)
  if not is_heard { tab.click("Wipe them") }
  wait(1s)
  expect not tab.is_visible("Wipe them") and saved_text(tab) == replay
}

test "a clean sheet wipes nothing in a tab that has missed another's move" {
  set_time_limit(2m)
  accused = Attempt { ..judged("Gus", "Gus"), hunches: [ambling] }
  newer = each(
    save_of([missed, accused]),
    save_of([missed, accused, Attempt { ruled_out: ["Olga"] }]),
    save_of([missed, with_hunch], number: 2),
  )
  tab = open_level(:luncheon, current: with_hunch)
  pause_at(tab, 40)
  tab.click("Clean sheet")
  store(tab, newer, is_heard: false)
  tab.click("Wipe them")
  expect saved_text(tab) == newer

  // Only a new round rewinds the tape.
  expect (tab.value("Time") == "40") == tab.is_visible("Next round")
}

test "a clean sheet is still taken after another tab's tip and tail, or its own clean sheet" {
  set_time_limit(2m)
  tab = open_level(:luncheon, current: Attempt { ruled_out: ["Ada"] })
  other = open_beside()
  tab.press("n")
  pause_at(tab, 40)
  tab.click("Clean sheet")
  other.click("Buy a tip for a star")
  helpers.tail(other, "Gus")
  if each(false, true) { take_clean_sheet(other) }
  tab.click("Wipe them")
  expect tab.is_visible("Who has the wrong badge?") and tab.value("Time") == "0"
  expect tab.is_disabled("Clean sheet") and tab.is_visible("Worth ★★☆")
  for either in [tab, other] { expect either.texts(css("#tails-left")) == ["2 left"] }
}

test "a tab that has missed only another's clean sheet still rewinds for its own" {
  tab = open_level(:coffee, current: Attempt { ruled_out: ["Felix"] })
  tab.press("n")
  pause_at(tab, 40)
  tab.click("Clean sheet")
  store(tab, save_at(:coffee), is_heard: false)
  tab.click("Wipe them")
  expect tab.is_visible("Who has the wrong badge?") and tab.value("Time") == "0"
}

test "a replay of the same round drops the followed guest, but not the tape or a half-written hunch" {
  tab = open_level(:luncheon)
  tab.press("n")
  pause_at(tab, 40)
  tab.click("Pencil in a hunch")
  store(tab, save_of([missed, Attempt {}], serial: 2))
  wait(1s)
  expect tab.is_visible("Who has the wrong badge?")
  expect tab.value("Time") == "40" and tab.count(css("#hunch-form")) == 1
}
