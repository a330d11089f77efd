import math { pi }
import ./levels { Level }
import ./onlooker

fn pose(x: F64, y: F64, facing: F64, walked: F64) -> Pose {
  Pose { place: Vector { x, y }, facing, walked }
}

// Guest 0 steps up to guest 1 and talks for three frames, of which guest 2 shares the last. Guest 0
// then steps back and turns away. Guest 3 is close by all along, but has their back turned.
fn short_chat() -> Tape {
  talking = pose(5.0, 0.0, 0.0, 0.1)
  done = pose(4.8, 0.0, pi, 0.3)
  first = [pose(4.9, 0.0, 0.0, 0.0), talking, talking, talking, talking, done, done]
  Tape {
    frames: List.filled_by(7, frame => [
      first[frame],
      pose(6.2, 0.0, pi, 0.0),
      pose(5.36, 0.48, -pi / 2.0, F64(min(frame, 3))),
      pose(5.3, -0.3, -pi / 2.0, 0.0),
    ]),
  }
}

expect partners(short_chat(), 0, 1).is_empty()
expect partners(short_chat(), 0, 3) == [1]
expect partners(short_chat(), 0, 4) == [1, 2]
expect partners(short_chat(), 0, 6).is_empty()

expect stops(short_chat(), 0) == [
  Stop { place: Vector { x: 5.0 }, arrived: 1, frames: 3 },
  Stop { place: Vector { x: 4.8 }, arrived: 5, frames: 1, is_cut_off: true },
]

// The gaps are 1.2, 1.2 and 0.6 meters, and the company is 2, 2 and 3. The two steps are at 1 and 2
// meters a second, and end 3.5 and 3.3 meters along the 9.5 from the buffet to the wall.
expect measure(short_chat(), 0) == Profile {
  spacing: 1_000_000,
  pauses: 300_000,
  company: 2_333_333,
  route: 357_895,
  pace: 1_500_000,
}

// Guest 1 never walks, and guest 3 never talks.
expect measure_everyone(short_chat()) is none

test "two guests who face each other across the room aren't talking" {
  poses = [pose(3.0, 0.0, 0.0, 0.0), pose(5.6, 0.0, pi, 0.0)]
  expect partners(Tape { frames: [poses, poses] }, 0, 1).is_empty()
}

// The second guest walks for this many frames, back and forth between two places.
fn pacing(frames: Int, meters: F64) -> Tape {
  Tape {
    frames: List.filled_by(80, frame => {
      steps = (frame - 10).clamp(0, frames)
      [pose(-5.0, 0.0, 0.0, 0.0), pose(5.0, meters * F64(steps % 2), 0.0, F64(steps))]
    }),
  }
}

test "a guest is stuck after five seconds of walking that never gets them a meter away" {
  expect is_anyone_stuck(pacing(50, 0.99))
  expect not is_anyone_stuck(pacing(49, 0.99))
  expect not is_anyone_stuck(pacing(50, 1.0))
}

test "each reading of a real tape is a plain model's, to the nearest millionth" {
  round = each(Level.all).deal(each(1, 2)) else panic("no fair round was found")
  for guest, profile in round.profiles() {
    for i, exact in onlooker.readings(round.tape, guest) {
      expect (F64(profile.of(Aspect.all[i])) - 1e6 * exact).abs() < 0.501
    }
  }
}
