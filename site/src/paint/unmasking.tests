import test_tabs { TestColor, css, wait }
import ../helpers { accuse, an_innocent, dealt, expect_tags_clear, open_shift, pause_at }
import ../rules/levels { Level, ShiftNumber }

test "nobody covers a stop's label as the tape plays" with test_tabs {
  set_time_limit(2m)
  (tab, round) = (open_shift(), dealt(:coffee))
  accuse(tab, round, an_innocent(round))
  wait(3s)
  box = tab.bounding_box(css("#party"))
  camera = Camera { width: box.width, height: box.height }
  spots = group_by_spot(measures.stops(round.tape, round.stray()))
  for seconds in 0..=90 by 6 {
    pause_at(tab, seconds)
    for visits in spots {
      // These pixels are inside the label, and clear of its lettering.
      middle = label_middle(camera, visits[0])
      for (x, y) in [(-9.0, -8.0), (9.0, -8.0), (-9.0, 8.0), (9.0, 8.0)] {
        expect tab.color_at(css("#party"), middle.x + x, middle.y + y)
          == TestColor { r: 36, g: 26, b: 34, a: 255 }
      }
    }
  }
}

test "in any reveal, each label is on the canvas and clear of the others" (
  shift: ShiftNumber,
  level: Level,
) {
  set_time_limit(3m)
  round = level.deal(shift) else panic("no fair round was found")
  stops = measures.stops(round.tape, round.stray())
  for (width, height) in [(276.0, 424.0), (331.0, 216.0), (848.0, 553.0)] {
    camera = Camera { width, height }
    for frame in 0..=900 by 50 {
      wanted = labels(camera, round, stops, an_innocent(round), round.tape.frames[frame])
      expect_tags_clear(camera, wanted)
    }
  }
}
