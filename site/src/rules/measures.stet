// Measures a guest's behavior from the tape alone, as an onlooker could.
import ./fairness
import ./habits { Aspect }
import ./room
import ./tape { Pose, Tape, seconds_per_frame }
import ./vector { Vector, polar }

// Two guests can be in conversation if they're within this many meters.
const earshot = 2.5

// A guest is stuck if they walk for this many frames, and never get this many meters away.
const stuck_frames = 50
const least_headway = 1.0

// Readings are whole millionths, so that the comparisons which decide a round can be proved.
pub type Reading = u32
pub const millionths = 1_000_000

pub data Profile {
  spacing: Reading,  // Meters to the nearest person that they're talking to.
  pauses: Reading,   // Seconds that a stop lasts.
  company: Reading,  // People in their conversation, counting themselves.
  route: Reading,    // Where they walk, from 0 at the buffet to 1 at the walls.
  pace: Reading,     // Meters a second while walking.
}

pub fn Profile.of(self, aspect: Aspect) -> Reading {
  match aspect {
    :spacing => @spacing
    :pauses => @pauses
    :company => @company
    :route => @route
    :pace => @pace
  }
}

// What the last digit of a figure in the reveal is worth.
table figure_step(aspect: Aspect) -> Int {
  :spacing or :route           => 10_000
  :pauses or :company or :pace => 100_000
}

// A reading as the reveal rounds it, still in millionths.
pub fn figure(aspect: Aspect, reading: Reading) -> Int {
  step = figure_step(aspect)
  (Int(reading) + step / 2) / step * step
}

// The guest reached `place` in the frame `arrived`, and stood there for `frames` more.
pub data Stop { place: Vector, arrived: Int, frames: Int, is_cut_off: Bool = false }

pub fn stops(tape: Tape, guest: Int) -> List<Stop> {
  var found = List<Stop>(), frames = 0
  for frame in 1..=tape.frames.size {
    is_cut_off = frame == tape.frames.size
    if not is_cut_off and tape.is_standing(guest, frame) {
      frames += 1
    } else if frames > 0 {
      place = tape.frames[frame - 1][guest].place
      found.push(Stop { place, arrived: frame - 1 - frames, frames, is_cut_off })
      frames = 0
    }
  }

  found
}

// Who a guest is talking to in one frame. Both have to be standing, in earshot and face to face.
pub fn partners(tape: Tape, guest: Int, frame: Int) -> List<Int> {
  var found = List<Int>()
  if not tape.is_standing(guest, frame) { return found }

  pose = tape.frames[frame][guest]
  for i, other in tape.frames[frame] {
    if pose.place.distance_to(other.place) > earshot or not tape.is_standing(i, frame) { continue }
    if faces(pose, other) and faces(other, pose) { found.push(i) }
  }

  found
}

fn faces(pose: Pose, other: Pose) -> Bool {
  polar(pose.facing, 1.0).dot(other.place - pose.place) > 0.0
}

// Walkers can block each other, and a player would take their jiggling for a clue.
pub fn is_anyone_stuck(tape: Tape) -> Bool {
  claim result == not fairness.is_nobody_stuck(tape)

  for guest in 0..tape.frames[0].size {
    for from in 0..tape.frames.size - stuck_frames {
      if is_stuck(tape, guest, from) { return true }
    }
  }

  false
}

fn is_stuck(tape: Tape, guest: Int, from: Int) -> Bool {
  claim result == not fairness.gets_somewhere(tape, guest, from)

  spot = tape.frames[from][guest].place
  for frame in from + 1..=from + stuck_frames {
    headway = tape.frames[frame][guest].place.distance_to(spot)
    if tape.is_standing(guest, frame) or headway >= least_headway { return false }
  }

  true
}

// Gives none if some guest has a blank in their profile, as one who never talks would.
pub fn measure_everyone(tape: Tape) -> List<Profile>? {
  var profiles = List<Profile>()
  for guest in 0..tape.frames[0].size { profiles.push(try measure(tape, guest)) }
  profiles
}

pub fn measure(tape: Tape, guest: Int) -> Profile? {
  (spacing, company) = try measure_talking(tape, guest)
  (route, pace) = try measure_walking(tape, guest)
  Profile { spacing, pauses: try measure_pauses(tape, guest), company, route, pace }
}

fn measure_talking(tape: Tape, guest: Int) -> (Reading, Reading)? {
  var gaps = List<F64>(), sizes = List<F64>()
  for frame, poses in tape.frames {
    distances =
      partners(tape, guest, frame).map(i => poses[i].place.distance_to(poses[guest].place))
    if distances.is_empty() { continue }
    var nearest = earshot
    for distance in distances { nearest = min(nearest, distance) }
    gaps.push(nearest)
    sizes.push(F64(distances.size + 1))
  }

  (try mean_reading(gaps), try mean_reading(sizes))
}

fn measure_walking(tape: Tape, guest: Int) -> (Reading, Reading)? {
  var lanes = List<F64>(), speeds = List<F64>()
  for frame in 1..tape.frames.size {
    if tape.is_standing(guest, frame) { continue }
    place = tape.frames[frame][guest].place
    from_buffet = room.distance_to_buffet(place)
    lanes.push(from_buffet / (from_buffet + room.distance_to_wall(place)))
    speeds.push(place.distance_to(tape.frames[frame - 1][guest].place) / seconds_per_frame)
  }

  (try mean_reading(lanes), try mean_reading(speeds))
}

// Nobody knows how long a stop that's cut off by the end of the tape would have lasted.
fn measure_pauses(tape: Tape, guest: Int) -> Reading? {
  finished = stops(tape, guest).filter(stop => not stop.is_cut_off)
  mean_reading(finished.map(stop => F64(stop.frames) * seconds_per_frame))
}

fn mean_reading(samples: [F64]) -> Reading? {
  if samples.is_empty() { return none }
  Reading.of(try (F64(millionths) * samples.sum() / F64(samples.size)).round().to_int())
}
