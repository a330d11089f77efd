import test_tabs { TestColor, css, open_tab, wait }

test "the cherry on the cake is in the middle of the room, at any size" with test_tabs {
  tab = open_tab("/")
  for (width, height) in [(1280, 800), (390, 800)] {
    tab.resize(width, height, pixel_ratio: 2.0)
    wait(100ms)
    room = tab.bounding_box(css("#party"))
    cherry = tab.color_at(css("canvas[aria-hidden]"), room.width / 2.0, room.height / 2.0)
    expect cherry == TestColor { r: 181, g: 33, b: 60, a: 255 }
  }
}
