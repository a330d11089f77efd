// A round is simulated once, onto a tape. The same tape is then measured and played.
import ./vector { Vector }

pub const frames_per_second = 10
pub const seconds_per_frame = 0.1
pub const tape_seconds = 90.0
pub const last_frame = 900

// `facing` is never wrapped to a single turn, so two poses can be blended. `walked` is the meters
// covered so far, and stays the same while a guest stands.
pub data Pose { place: Vector, facing: F64 = 0.0, walked: F64 = 0.0 }

// Each frame has a pose for each guest.
pub data Tape { frames: List<List<Pose>> }

pub fn Tape.is_standing(self, guest: Int, frame: Int) -> Bool {
  frame > 0 and @frames[frame][guest].walked == @frames[frame - 1][guest].walked
}

// The latest frame that has been reached after this many seconds.
pub fn Tape.frame_at(self, seconds: F64) -> Int {
  (seconds * F64(frames_per_second)).floor().to_int_clamped(0, @frames.size - 1)
}

// Where everyone is at any moment, even one that's between two frames.
pub fn Tape.poses_at(self, seconds: F64) -> List<Pose> {
  frame = @frame_at(seconds)
  next = min(frame + 1, @frames.size - 1)
  share = seconds * F64(frames_per_second) - F64(frame)
  List.filled_by(
    @frames[frame].size,
    guest => blend(@frames[frame][guest], @frames[next][guest], share),
  )
}

fn blend(from: Pose, to: Pose, share: F64) -> Pose {
  Pose {
    place: from.place + (to.place - from.place) * share,
    facing: from.facing + (to.facing - from.facing) * share,
    walked: from.walked + (to.walked - from.walked) * share,
  }
}

// The guest that a pointer at this place means. They're on the move, so a near miss counts.
pub fn guest_near(poses: [Pose], place: Vector) -> Int? {
  distances = poses.map(pose => pose.place.distance_to(place))
  nearest = try List.filled_by(poses.size, i => i).min_by(i => distances[i])
  if distances[nearest] <= 1.2 { nearest } else { none }
}

test "a pointer means the nearest guest, if any is near" {
  poses = [Pose { place: Vector { x: 3.0 } }, Pose { place: Vector { x: 4.0 } }]
  expect guest_near(poses, Vector { x: 3.6 }) == 1
  expect guest_near(poses, Vector { x: 5.3 }) is none
}

test "a moment between two frames is a blend of them, and the tape ends on its last" {
  start = Pose { place: Vector { x: 2.0 } }
  end = Pose { place: Vector { x: 6.0, y: 8.0 }, facing: 2.0, walked: 1.0 }
  tape = Tape { frames: [[start], [end]] }
  expect tape.poses_at(0.0) == [start]
  expect tape.poses_at(0.025)
    == [Pose { place: Vector { x: 3.0, y: 2.0 }, facing: 0.5, walked: 0.25 }]
  expect tape.poses_at(0.1) == [end] and tape.poses_at(9.0) == [end]
}
