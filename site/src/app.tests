import test_tabs { BrowserTab, TestColor, css, role, wait }
import ./helpers { dealt, open_game, open_level, open_shift, pause_at, pixel_of, stop_of }
import ./rules/attempt { Attempt }
import ./rules/levels { Level, ShiftNumber }
import ./saves { found, save_at, save_of }

test "the round in README.md plays as it's shown there" with test_tabs {
  tab = open_shift()
  expect tab.is_visible("Morning coffee") and tab.is_visible("Pause")
  expect tab.texts(css(".crowd.gold :is(h3, li)")) == [
    "Mimes",
    "Stand nose to nose",
    "Settle in for long chats",
    "Gather in big circles",
    "Bustle",
  ]
  expect tab.texts(css(".crowd.blue :is(h3, li)"))
    == ["Retired Spies", "Keep their distance", "Say hello and move on", "Talk in pairs", "Amble"]
  for name in ["Felix", "Mabel"] { helpers.tail(tab, name) }
  expect tab.texts(css(".strip h3")) == ["Felix Mimes badge", "Mabel Retired Spies badge"]
  expect tab.texts(css("tbody tr"))
    == ["Felix 0.94 m 16.7 s 3.2 74% 2.1 m/s", "Mabel 0.94 m 17.0 s 3.8 65% 2.1 m/s"]
  tab.click("Accuse")
  expect tab.texts(css("#verdict strong")) == ["Well spotted. It was Mabel! ★★★"]
}

test "the cherry on the cake is in the middle of the room, at any size" with test_tabs {
  tab = open_game(frame_rate: 60)
  for (width, height) in [(1280, 800), (390, 800)] {
    tab.resize(width, height, pixel_ratio: 2.0)
    wait(100ms)
    room = tab.bounding_box(css("#party"))
    cherry = tab.color_at(css("canvas[aria-hidden]"), room.width / 2.0, room.height / 2.0)
    expect cherry == TestColor { r: 181, g: 33, b: 60, a: 255 }
  }
}

test "a round can be played by touch on a phone, with nothing spilling over" with test_tabs {
  tab = open_shift()
  tab.resize(360, 740)
  first = dealt(:coffee)
  pause_at(tab, 0)
  expect not tab.overflows_horizontally(css("html"))

  pixel = pixel_of(tab, first.guests[first.stray()].start)
  tab.finger_down(css("#party"), pixel.x + 8.0, pixel.y)
  tab.finger_up()
  tab.tap("Accuse")
  expect tab.has_text(css("#verdict"), "Well spotted")
  expect not tab.overflows_horizontally(css("html"))
}

test "the whole room can be seen on a narrow phone, and on one that's held sideways"
    with test_tabs {
  tab = open_shift()
  (width, height) = each((320, 568), (844, 390))
  tab.resize(width, height)
  room = tab.bounding_box(css("#party"))
  expect room.x + room.width <= F64(width) and room.height <= F64(height)
}

test "in any window the page fits across, and the room can be seen all at once" with test_tabs {
  set_time_limit(2m)
  tab = open_shift()
  if each(false, true) { helpers.accuse(tab, dealt(:coffee), 0) }
  for width in [320, 375, 430, 600, 601, 844, 900, 901, 1280, 1920] {
    for height in [360, 430, 568, 664, 800, 1080] {
      tab.resize(width, height)
      expect not tab.overflows_horizontally(css("html"))

      // In a narrow window, the bar stays over the foot of the page.
      bar = if width <= 600 { tab.bounding_box(css(".action-bar")).height } else { 0.0 }
      expect tab.bounding_box(css("#party")).height + bar <= F64(height)
    }
  }
}

// Whether all of each target is in the window, with none of them over another.
fn are_in_view(tab: BrowserTab, targets: [Text], width: Int, height: Int) -> Bool {
  boxes = targets.map(target => tab.bounding_box(target))
  boxes.all(
    box => 0.0 <= box.x <= F64(width) - box.width
      and -0.5 <= box.y <= F64(height) - box.height + 0.5
      and boxes.count(other => other.overlaps(box)) == 1
  )
}

test "the room and its controls share the first screen, a tap away from the cards and the notebook"
    with test_tabs {
  set_time_limit(2m)
  (width, height) = each((390, 800), (844, 390), (1366, 768), (390, 664), (667, 375), (768, 1024))
  tab = open_level(
    :gala,
    current: Attempt { tails: ["Hugo", "Dot", "Ximena"] },
    by_touch: each(true, false),
  )
  tab.resize(width, height)
  first_screen: List<Text> = [
    css("#party"), css(".controls"), "Accuse", role(:tab, "Cards"), role(:tab, "Notebook"),
  ]
  expect are_in_view(tab, first_screen, width, height)
  tab.press("p")
  expect are_in_view(tab, first_screen, width, height)

  tab.tap("Cards")
  expect are_in_view(tab, [css(".crowd.gold"), css(".crowd.blue")], width, height)
  tab.tap("Notebook")
  expect tab.texts(css("#suspect strong")) == ["Zev"]
  expect are_in_view(tab, [css("table"), stop_of("Hugo", 1)], width, height)
  expect not tab.overflows_horizontally(css("html"))
  expect tab.bounding_box(css("table")).width <= tab.bounding_box(css(".notebook")).width + 0.5

  tab.tap(stop_of("Ximena", 5))
  expect are_in_view(tab, [css("#party"), css(".controls")], width, height)
  tab.press_in(stop_of("Dot", 8), "enter")
  expect are_in_view(tab, [css("#party"), css(".controls")], width, height)
}

fn expect_whole_first_screen(tab: BrowserTab, width: Int, height: Int) {
  first_screen: List<Text> = [
    css("#party"), css(".controls"), "Accuse", role(:tab, "Cards"), role(:tab, "Notebook"),
  ]
  tab.resize(width, height)
  expect are_in_view(tab, first_screen, width, height)
  expect not tab.overflows_horizontally(css("html, .action-bar"))
}

const phones = [(360, 700), (360, 740), (360, 800), (375, 667), (390, 800), (844, 390)]

test "each round opens on a phone with the cards and the notebook in sight" with test_tabs {
  set_time_limit(4m)
  tab = open_game(save: save_at(:coffee), frame_rate: 1, by_touch: true)
  for stray in ["Mabel", "Gus", "Olga", "Edie", "Dev"] {
    for (width, height) in phones { expect_whole_first_screen(tab, width, height) }
    helpers.follow(tab, stray)
    for (width, height) in phones { expect_whole_first_screen(tab, width, height) }
    tab.tap("Accuse")
    wait(600ms)
    if stray != "Dev" { tab.tap("Next round") }
    wait(600ms)
  }
}

test "the first screen is whole in any upright window that isn't short, with the longest words"
    with test_tabs {
  set_time_limit(4m)
  var number: ShiftNumber = 1
  while Level.gala.conventions(number).gold != "Cheesemongers" { number += 1 }
  save = save_of([found, found, found, found, Attempt {}], number: number)
  tab = open_game(save: save, frame_rate: 1, by_touch: each(true, false))
  expect tab.is_visible("★ 12")
  if each(false, true) {
    while not tab.has_text(css("#suspect"), "Cheesemongers") { tab.press("n") }
    tab.press("x")
  }

  for width in [320, 344, 360, 375, 384, 393, 401, 412, 430, 480, 540, 600] {
    for height in [660, 780, 1000] { expect_whole_first_screen(tab, width, height) }
  }
}

// This is as the program wrote it before it had clean sheets.
const missed_round = `{"tips":0,"verdict":{"accused":"Ada","stray":"Zev","answers":[]},`
  + `"ruled_out":[],"tails":[],"hunches":[]}`

const save_before_clean_sheets = `{"shift":{"number":1,"earlier":[`
  + "{missed_round},{missed_round},{missed_round},{missed_round}"
  + `],"current":{"tips":0,"ruled_out":["Basil","Cleo"],"tails":["Bea"],`
  + `"hunches":[{"gold":{"pace":"slow"},"blue":{"pace":"brisk"}}]},"is_over":false},"best_stars":12}`

test "an older save opens whole on a phone, where a clean sheet is taken by touch" with test_tabs {
  set_time_limit(2m)
  (width, height) = each((390, 800), (844, 390))
  tab = open_game(save: save_before_clean_sheets, window: (width, height), by_touch: true)
  first_screen: List<Text> = [css("#party"), css(".controls"), "Accuse"]
  expect are_in_view(tab, first_screen, width, height)
  for name in ["Basil", "Cleo"] {
    helpers.follow(tab, name)
    expect tab.is_visible("Rule back in")
  }

  tab.tap("Notebook")
  expect tab.texts(css("tbody td:first-child")) == ["Bea"] and tab.is_visible("2 tails left.")
  tab.tap("Cards")
  expect tab.texts(css(".hunch p")) == ["Amble? Bustle?"]
  before = helpers.saved_in(tab)
  expect before.best_stars == 12

  tab.tap("Clean sheet")
  wait(600ms)
  expect are_in_view(tab, ["Wipe them", "Keep them"], width, height)
  tab.tap("Wipe them")
  wait(600ms)
  expect are_in_view(tab, first_screen, width, height)
  expect tab.is_disabled("Clean sheet") and not tab.overflows_horizontally(css("html"))
  after = helpers.saved_in(tab)
  expect after.best_stars == 12 and after.shift.earlier == before.shift.earlier
  expect not after.shift.current.has_notes()
}

test "the bar's three buttons fit a narrow touch screen, even with their longest words"
    with test_tabs {
  tab = open_level(:coffee, current: Attempt { ruled_out: ["Felix"] }, by_touch: true)
  tab.press("n")
  for (width, height) in [(320, 568), (844, 390)] {
    tab.resize(width, height)
    expect tab.is_visible("Rule back in") and not tab.overflows_horizontally(css(".action-bar"))
  }
}

test "the shortest stop is large enough to touch on a phone" with test_tabs {
  tab = open_level(:coffee, current: Attempt { tails: ["Felix", "Mabel", "Lupe"] })
  tab.resize(390, 800)
  tab.tap("Pause")
  tab.tap("Notebook")
  button = tab.bounding_box(stop_of("Lupe", 5))
  expect button.width >= 44.0 and button.height >= 44.0
  tab.tap(stop_of("Lupe", 5))
  expect tab.texts(css("#suspect strong")) == ["Lupe"] and tab.value("Time") == "89.9"
}

test "random use doesn't break the page" with test_tabs {
  set_time_limit(3m)
  open_shift().run_random_steps(60)
}

test "the room is as large as each layout allows, to the nearest pixel" with test_tabs {
  set_time_limit(2m)
  (by_touch, width, height, room_width, room_height) = each(
    (false, 1366, 768, 834.0, 544.0),
    (true, 768, 1024, 744.0, 485.0),
    (true, 390, 800, 310.0, 475.0),
    (true, 360, 700, 245.0, 375.0),
    (true, 320, 568, 219.0, 336.0),
    (true, 844, 390, 495.0, 323.0),
  )
  tab = open_level(:coffee, by_touch: by_touch)
  tab.resize(width, height)
  room = tab.bounding_box(css("#party"))
  expect (room.width.round(), room.height.round()) == (room_width, room_height)
}
