// What it means for a round to be fair. This is only for claims, and shares no code or number with
// findings.stet, which it judges. Its averages are exact, since it multiplies and never divides.
import ./findings { Findings, Sighting }
import ./guests { Guest }
import ./habits { Aspect }
import ./measures { Profile, partners }
import ./sides { Side }
import ./tape { Pose, Tape }

pub spec fn reading(profile: Profile, aspect: Aspect) -> Int {
  match aspect {
    :spacing => Int(profile.spacing)
    :pauses => Int(profile.pauses)
    :company => Int(profile.company)
    :route => Int(profile.route)
    :pace => Int(profile.pace)
  }
}

pub spec fn crowd(findings: Findings, side: Side) -> [Sighting] {
  findings.others.filter(other => other.badge == side)
}

pub spec fn total(members: [Sighting], aspect: Aspect) -> Int {
  members.sum(member => reading(member.profile, aspect))
}

pub spec fn is_nearest_to_average(profile: Profile, members: [Sighting], aspect: Aspect) -> Bool {
  members.size > 0 and 2 * scaled_gap(profile, members, aspect) <= members.size
}

// A profile's gap from the members' average, times the number of them.
pub spec fn scaled_gap(profile: Profile, members: [Sighting], aspect: Aspect) -> Int {
  (reading(profile, aspect) * members.size - total(members, aspect)).abs()
}

// How much closer a profile is to `near` than to `far` at worst, times both crowds' sizes. A
// reading may be half a millionth out, so each of the two gaps may be a whole one out.
pub spec fn least_lead(profile: Profile, near: [Sighting], far: [Sighting], aspect: Aspect) -> Int {
  scaled_gap(profile, far, aspect) * near.size
    - scaled_gap(profile, near, aspect) * far.size
    - 2 * near.size * far.size
}

pub spec fn is_closer_in(findings: Findings, profile: Profile, side: Side, aspect: Aspect) -> Bool {
  least_lead(profile, crowd(findings, side), crowd(findings, side.other()), aspect) > 0
}

// The weights make 0.3 m, 4 s, half a person, 15% of the floor and 0.4 m/s all count alike.
pub spec fn is_closer(findings: Findings, profile: Profile, side: Side) -> Bool {
  (near, far) = (crowd(findings, side), crowd(findings, side.other()))
  40 * least_lead(profile, near, far, :spacing)
      + 3 * least_lead(profile, near, far, :pauses)
      + 24 * least_lead(profile, near, far, :company)
      + 80 * least_lead(profile, near, far, :route)
      + 30 * least_lead(profile, near, far, :pace)
    > 0
}

// How high a reading the player should expect from these words. It's 0 if they aren't about this
// aspect.
pub spec fn promise(aspect: Aspect, words: Str) -> Int {
  match (aspect, words) {
    (:spacing, "Stand nose to nose") => 1
    (:spacing, "Keep their distance") => 2
    (:pauses, "Say hello and move on") => 1
    (:pauses, "Chat for a while") => 2
    (:pauses, "Settle in for long chats") => 3
    (:company, "Talk in pairs") => 1
    (:company, "Form rings of three") => 2
    (:company, "Gather in big circles") => 3
    (:route, "Circle the buffet") => 1
    (:route, "Go straight to the next chat") => 2
    (:route, "Prowl along the walls") => 3
    (:pace, "Amble") => 1
    (:pace, "Bustle") => 2
    else => 0
  }
}

pub spec fn noticeable(aspect: Aspect) -> Int {
  match aspect {
    :spacing => 300_000
    :pauses => 4_000_000
    :company => 500_000
    :route => 150_000
    :pace => 400_000
  }
}

// The extra millionth allows for the readings' rounding.
pub spec fn is_noticeably_higher(findings: Findings, side: Side, aspect: Aspect) -> Bool {
  (high, low) = (crowd(findings, side), crowd(findings, side.other()))
  total(high, aspect) * low.size - total(low, aspect) * high.size
    > (noticeable(aspect) + 1) * (high.size * low.size)
}

// The crowd whose words promise the higher reading has a noticeably higher average.
pub spec fn bears_out(
  findings: Findings,
  aspect: Aspect,
  gold_words: Str,
  blue_words: Str,
) -> Bool {
  (gold, blue) = (promise(aspect, gold_words), promise(aspect, blue_words))
  (gold > blue > 0 and is_noticeably_higher(findings, :gold, aspect))
    or (blue > gold > 0 and is_noticeably_higher(findings, :blue, aspect))
}

// The frames that a guest spends in chats of this size, where 4 stands for four and more.
pub spec fn guest_talk(tape: Tape, guest: Int, size: Int) -> Int {
  range_list(0, tape.frames.size)
    .count(frame => min(4, 1 + partners(tape, guest, frame).size) == size)
}

// The same, added up over those who rightly wear a badge.
pub spec fn crowd_talk(tape: Tape, guests: [Guest], stray: Int, side: Side, size: Int) -> Int {
  range_list(0, guests.size)
    .sum(i => if i != stray and guests[i].badge == side { guest_talk(tape, i, size) } else { 0 })
}

// A crowd talks for longer in the size of chat that these words name than in either of the others.
pub spec fn keeps_company(tape: Tape, guests: [Guest], stray: Int, side: Side, words: Str) -> Bool {
  twos = crowd_talk(tape, guests, stray, side, 2)
  threes = crowd_talk(tape, guests, stray, side, 3)
  larger = crowd_talk(tape, guests, stray, side, 4)
  match words {
    "Talk in pairs" => twos > threes and twos > larger
    "Form rings of three" => threes > twos and threes > larger
    "Gather in big circles" => larger > twos and larger > threes
    else => false
  }
}

// A reading as the reveal prints it: to the hundredth for spacing and route, and else the tenth.
pub spec fn printed(profile: Profile, aspect: Aspect) -> Int {
  if aspect is :spacing | :route {
    (reading(profile, aspect) + 5_000) / 10_000
  } else {
    (reading(profile, aspect) + 50_000) / 100_000
  }
}

pub spec fn reads_nearer(profile: Profile, near: Profile, far: Profile, aspect: Aspect) -> Bool {
  (printed(profile, aspect) - printed(near, aspect)).abs()
    < (printed(profile, aspect) - printed(far, aspect)).abs()
}

spec fn pose_at(tape: Tape, guest: Int, frame: Int) -> Pose? {
  (try tape.frames.get(frame)).get(guest)
}

// Within five seconds of this frame, the guest either stands or gets a meter away.
pub spec fn gets_somewhere(tape: Tape, guest: Int, from: Int) -> Bool {
  any frame in from + 1..=from + 50 {
    pose_at(tape, guest, from) is some(start)
      and pose_at(tape, guest, frame - 1) is some(before)
      and pose_at(tape, guest, frame) is some(now)
      and (now.walked == before.walked or now.place.distance_to(start.place) >= 1.0)
  }
}

pub spec fn is_nobody_stuck(tape: Tape) -> Bool {
  every guest in 0..tape.frames[0].size {
    every from in 0..tape.frames.size - 50 { gets_somewhere(tape, guest, from) }
  }
}
