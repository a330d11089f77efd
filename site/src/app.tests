import test_tabs { TestColor, css, open_tab, wait }
import ./helpers { dealt, open_shift, pause_at, pixel_of }

test "the cherry on the cake is in the middle of the room, at any size" with test_tabs {
  tab = open_tab("/")
  for (width, height) in [(1280, 800), (390, 800)] {
    tab.resize(width, height, pixel_ratio: 2.0)
    wait(100ms)
    room = tab.bounding_box(css("#party"))
    cherry = tab.color_at(css("canvas[aria-hidden]"), room.width / 2.0, room.height / 2.0)
    expect cherry == TestColor { r: 181, g: 33, b: 60, a: 255 }
  }
}

test "a round can be played by touch on a phone, with nothing spilling over" with test_tabs {
  tab = open_shift()
  tab.resize(360, 740)
  first = dealt(:coffee)
  pause_at(tab, 0)
  expect not tab.overflows_horizontally(css("html"))

  pixel = pixel_of(tab, first.guests[first.stray()].start)
  tab.finger_down(css("#party"), pixel.x + 8.0, pixel.y)
  tab.finger_up()
  tab.tap("Accuse")
  expect tab.has_text(css("#verdict"), "Well spotted")
  expect not tab.overflows_horizontally(css("html"))
}

test "the whole room can be seen on a narrow phone, and on one that's held sideways"
    with test_tabs {
  tab = open_shift()
  (width, height) = each((320, 568), (844, 390))
  tab.resize(width, height)
  room = tab.bounding_box(css("#party"))
  expect room.x + room.width <= F64(width) and room.height <= F64(height)
}

test "in any window the page fits across, and the room can be seen all at once" with test_tabs {
  set_time_limit(2m)
  tab = open_shift()
  if each(false, true) { helpers.accuse(tab, dealt(:coffee), 0) }
  for width in [320, 375, 430, 600, 601, 844, 900, 901, 1280, 1920] {
    for height in [360, 430, 568, 664, 800, 1080] {
      tab.resize(width, height)
      expect not tab.overflows_horizontally(css("html"))

      // In a narrow window, the bar stays over the foot of the page.
      bar = if width <= 600 { tab.bounding_box(css(".action-bar")).height } else { 0.0 }
      expect tab.bounding_box(css("#party")).height + bar <= F64(height)
    }
  }
}

test "random use doesn't break the page" with test_tabs {
  set_time_limit(3m)
  open_shift().run_random_steps(60)
}
