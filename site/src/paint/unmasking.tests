import test_tabs { TestColor, css, wait }
import ../helpers { accuse, an_innocent, dealt, open_shift, pause_at }

test "nobody covers a stop's label as the tape plays" with test_tabs {
  set_time_limit(2m)
  (tab, round) = (open_shift(), dealt(:coffee))
  accuse(tab, round, an_innocent(round))
  wait(3s)
  box = tab.bounding_box(css("#party"))
  camera = Camera { width: box.width, height: box.height }
  spots = group_by_spot(measures.stops(round.tape, round.stray()))
  for seconds in 0..=90 by 6 {
    pause_at(tab, seconds)
    for visits in spots {
      // These pixels are inside the label, and clear of its lettering.
      middle = label_middle(camera, visits[0])
      for (x, y) in [(-9.0, -8.0), (9.0, -8.0), (-9.0, 8.0), (9.0, 8.0)] {
        expect tab.color_at(css("#party"), middle.x + x, middle.y + y)
          == TestColor { r: 36, g: 26, b: 34, a: 255 }
      }
    }
  }
}
