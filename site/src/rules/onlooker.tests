// A slow, plain model of how a round is measured and judged. It rounds nothing, and calls none of
// the code that it's compared with.
import ./guests { Guest }
import ./sides { Side }
import ./tape { Pose, Tape }

// Every list of readings here is of spacing, pauses, company, route and pace, in that order.
pub const noticeable_gaps = [0.3, 4.0, 0.5, 0.15, 0.4]

pub fn readings(tape: Tape, guest: Int) -> List<F64> {
  var gaps = List<F64>(), pauses = List<F64>(), sizes = List<F64>()
  var lanes = List<F64>(), speeds = List<F64>(), frames_stood = 0
  for frame in 1..tape.frames.size {
    (before, now) = (tape.frames[frame - 1][guest], tape.frames[frame][guest])
    if now.walked == before.walked {
      frames_stood += 1
      company = distances_to_company(tape, guest, frame)
      gaps.push(company.min_by(distance => distance) else continue)
      sizes.push(F64(company.size + 1))
    } else {
      if frames_stood > 0 { pauses.push(F64(frames_stood) / 10.0) }
      frames_stood = 0
      from_buffet = now.place.x.hypot(now.place.y) - 1.5
      from_wall = min(11.0 - now.place.x.abs(), 7.0 - now.place.y.abs())
      lanes.push(from_buffet / (from_buffet + from_wall))
      speeds.push(10.0 * meters_between(before, now))
    }
  }

  [mean(gaps), mean(pauses), mean(sizes), mean(lanes), mean(speeds)]
}

// The seconds that these guests talk in twos, in threes and in larger chats, all added up.
pub fn talking_time(tape: Tape, guests: [Int]) -> List<F64> {
  var frames = [0, 0, 0]
  for guest in guests {
    for frame in 1..tape.frames.size {
      if tape.frames[frame][guest].walked != tape.frames[frame - 1][guest].walked { continue }
      match distances_to_company(tape, guest, frame).size {
        0 => {}
        1 => frames[0] += 1
        2 => frames[1] += 1
        else => frames[2] += 1
      }
    }
  }

  frames.map(count => F64(count) / 10.0)
}

// The card that would be true of these guests, or none for a tie.
pub fn company_kept(tape: Tape, guests: [Int]) -> Text? {
  [twos, threes, larger] = talking_time(tape, guests)[..] else return none
  if twos > threes and twos > larger { return "Talk in pairs" }
  if threes > twos and threes > larger { return "Form rings of three" }
  if larger > twos and larger > threes { return "Gather in big circles" }
  none
}

// The most seconds for which a guest keeps walking without getting a meter from where they were.
pub fn longest_holdup(tape: Tape, guest: Int) -> F64 {
  trail = tape.frames.map(poses => poses[guest])
  var longest = 0
  for from in 0..trail.size {
    for to in from + 1..trail.size {
      if trail[to].walked == trail[to - 1].walked { break }
      if meters_between(trail[from], trail[to]) >= 1.0 { break }
      longest = max(longest, to - from)
    }
  }

  F64(longest) / 10.0
}

fn distances_to_company(tape: Tape, guest: Int, frame: Int) -> List<F64> {
  var found = List<F64>()
  pose = tape.frames[frame][guest]
  for i, other in tape.frames[frame] {
    if i == guest or other.walked != tape.frames[frame - 1][i].walked { continue }
    distance = meters_between(pose, other)
    if distance <= 2.5 and can_see(pose, other) and can_see(other, pose) { found.push(distance) }
  }

  found
}

fn meters_between(a: Pose, b: Pose) -> F64 { (a.place.x - b.place.x).hypot(a.place.y - b.place.y) }

fn can_see(pose: Pose, other: Pose) -> Bool {
  bearing = (other.place.y - pose.place.y).atan2(other.place.x - pose.place.x)
  (bearing - pose.facing).cos() > 0.0
}

fn mean(samples: [F64]) -> F64 { samples.sum() / F64(samples.size) }

// What an onlooker who knows the stray would note down about a whole room.
pub type Notes { badges: List<Side>, stray: Int, pub readonly readings: List<List<F64>> }

pub fn Notes.new(guests: [Guest], tape: Tape, stray: Int) -> Notes {
  Notes {
    badges: guests.map(guest => guest.badge),
    stray,
    readings: List.filled_by(guests.size, guest => readings(tape, guest)),
  }
}

// The notes of an onlooker who takes this guest for the stray.
pub fn Notes.suspecting(self, guest: Int) -> Notes { Notes { ..self, stray: guest } }

pub fn Notes.crowd(self, side: Side) -> List<Int> {
  List.filled_by(@badges.size, i => i).filter(i => i != @stray and @badges[i] == side)
}

pub fn Notes.average(self, side: Side, aspect: Int) -> F64 {
  mean(@crowd(side).map(i => @readings[i][aspect]))
}

// How many noticeable gaps closer a guest is to the other crowd than to their own, in one aspect.
pub fn Notes.lean(self, guest: Int, aspect: Int) -> F64 {
  from_gold = (@readings[guest][aspect] - @average(:gold, aspect)).abs()
  from_blue = (@readings[guest][aspect] - @average(:blue, aspect)).abs()
  toward_blue = (from_gold - from_blue) / noticeable_gaps[aspect]
  if @badges[guest] == :gold { toward_blue } else { -toward_blue }
}

pub fn Notes.overall_lean(self, guest: Int) -> F64 {
  List.filled_by(5, aspect => @lean(guest, aspect)).sum()
}

// Each of a guest's stops: the frames that it starts and ends in, and its commonest size of chat,
// which is 0 if it has no talk.
pub fn stops_seen(tape: Tape, guest: Int) -> List<(Int, Int, Int)> {
  walked = tape.frames.map(poses => poses[guest].walked)
  var found = List<(Int, Int, Int)>(), from = 0
  while from < walked.size {
    to = walked.find_last_where(meters => meters == walked[from]) else from
    var tally = [0; 31], commonest = 0
    for frame in from + 1..=to {
      tally[1 + distances_to_company(tape, guest, frame).size] += 1
    }

    for people in 2..=30 {
      if tally[people] > 0 and tally[people] >= tally[commonest] { commonest = people }
    }

    if to > from { found.push((from, to, commonest)) }
    from = to + 1
  }

  found
}
