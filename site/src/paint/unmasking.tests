import test_tabs { BrowserTab, TestColor, css, wait }
import ../helpers {
  accuse, an_innocent, camera_of, color_of, dealt, expect_tags_clear, open_shift, pause_at,
}
import ../rules/levels { Level, ShiftNumber }
import ../rules/vector { polar }

test "nobody covers a stop's label as the tape plays" with test_tabs {
  set_time_limit(2m)
  (tab, round) = (open_shift(), dealt(:coffee))
  accuse(tab, round, an_innocent(round))
  wait(3s)
  camera = camera_of(tab)
  stops = measures.stops(round.tape, round.stray())
  for seconds in 0..=90 by 6 {
    pause_at(tab, seconds)
    shot = Shot {
      seconds: F64(seconds),
      suspect: an_innocent(round),
      hovered: none,
      tailed: [],
      ruled_out: Set(),
      highlighted: none,
    }

    wanted = labels(camera, round, stops, round.guests[an_innocent(round)].name, shot)
    plates = tags.arrange(camera, wanted, text => 7.0 * F64(text.size))
    for i, visits in group_by_spot(stops) {
      // A label stays by its stop, unless the stray or the chosen guest is in the way.
      usual = label_middle(camera, visits[0])
      middle = Vector { x: plates[i].left + plates[i].width / 2.0, y: plates[i].top + 10.0 }
      radius = marks.halo_radius * camera.pixels_per_meter()
      is_in_way = [round.stray(), an_innocent(round)].any(guest => {
        offset = camera.to_screen(round.tape.frames[10 * seconds][guest].place) - usual
        offset.x.abs() < radius + plates[i].width / 2.0 and offset.y.abs() < radius + 10.0
      })

      expect (middle.distance_to(usual) > 0.001) == is_in_way

      // These pixels are inside the label, and clear of its lettering.
      for (x, y) in [(-9.0, -8.0), (9.0, -8.0), (-9.0, 8.0), (9.0, 8.0)] {
        expect tab.color_at(css("#party"), middle.x + x, middle.y + y)
          == TestColor { r: 36, g: 26, b: 34, a: 255 }
      }
    }
  }
}

test "on a phone, the label of an earlier stop hides none of the stray" with test_tabs {
  set_time_limit(2m)
  round = dealt(:gala)
  tab = helpers.open_level(:gala, by_touch: each(false, true))
  tab.resize(390, 800)
  helpers.follow(tab, "Dot")
  tab.click("Accuse")
  wait(3s)
  pause_at(tab, 30)

  // Dev's partner stands below him, and the rest of his halo is bare.
  dev = round.tape.frames[300][round.stray()].place
  for step in -4..=4 {
    expect color_of(tab, dev - polar(0.35 * F64(step), 0.52)).g > 200
  }
}

test "in any reveal, each label is on the canvas, and clear of the others and of both guests" (
  shift: ShiftNumber,
  level: Level,
) {
  set_time_limit(3m)
  round = level.deal(shift) else panic("no fair round was found")
  stops = measures.stops(round.tape, round.stray())
  for (width, height) in [(276.0, 424.0), (331.0, 216.0), (848.0, 553.0)] {
    camera = Camera { width, height }
    for frame in 0..=900 by 50 {
      shot = Shot {
        seconds: F64(frame) / 10.0,
        suspect: an_innocent(round),
        hovered: 3,
        tailed: [0, 1, 2],
        ruled_out: Set(),
        highlighted: none,
      }

      wanted = labels(camera, round, stops, round.guests[an_innocent(round)].name, shot)
      both = [round.stray(), an_innocent(round)].map(
        guest => camera.to_screen(round.tape.frames[frame][guest].place)
      )
      expect_tags_clear(camera, wanted, never_covered: both)
    }
  }
}

// The share of the places on a guest's walk that are painted in the chosen guest's green.
fn green_share(tab: BrowserTab, round: Round, guest: Int) -> F64 {
  frames =
    List.filled_by(128, i => 7 * i + 1).filter(frame => not round.tape.is_standing(guest, frame))
  green = frames.count(frame => {
    color = color_of(tab, round.tape.frames[frame][guest].place)
    color.g > 220 and color.r < 150
  })

  F64(green) / F64(frames.size)
}

test "the chosen guest's trail is green and dashed, and gives way to the next one's"
    with test_tabs {
  set_time_limit(2m)
  (tab, round) = (open_shift(), dealt(:coffee))
  accuse(tab, round, 0)
  wait(3s)
  expect 0.35 < green_share(tab, round, 0) < 0.85
  tab.type(css("#chosen"), "Lupe")
  wait(400ms)
  expect 0.35 < green_share(tab, round, 3) < 0.85
  expect green_share(tab, round, 0) < 0.15 and green_share(tab, round, round.stray()) == 0.0
}
