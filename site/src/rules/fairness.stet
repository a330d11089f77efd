// What it means for a round to be fair. This is only for claims, and shares no code or number with
// findings.stet, which it judges. Its averages are exact, since it multiplies and never divides.
import ./findings { Findings, Sighting }
import ./habits { Aspect }
import ./measures { Profile }
import ./sides { Side }

pub spec fn reading(profile: Profile, aspect: Aspect) -> Int {
  match aspect {
    :spacing => Int(profile.spacing)
    :pauses => Int(profile.pauses)
    :company => Int(profile.company)
    :route => Int(profile.route)
    :pace => Int(profile.pace)
  }
}

pub spec fn crowd(findings: Findings, side: Side) -> [Sighting] {
  findings.others.filter(other => other.badge == side)
}

pub spec fn total(members: [Sighting], aspect: Aspect) -> Int {
  members.sum(member => reading(member.profile, aspect))
}

pub spec fn is_nearest_to_average(profile: Profile, members: [Sighting], aspect: Aspect) -> Bool {
  members.size > 0 and 2 * scaled_gap(profile, members, aspect) <= members.size
}

// A profile's gap from the members' average, times the number of them.
pub spec fn scaled_gap(profile: Profile, members: [Sighting], aspect: Aspect) -> Int {
  (reading(profile, aspect) * members.size - total(members, aspect)).abs()
}

// How much closer a profile is to `near` than to `far` at worst, times both crowds' sizes. A
// reading may be half a millionth out, so each of the two gaps may be a whole one out.
pub spec fn least_lead(profile: Profile, near: [Sighting], far: [Sighting], aspect: Aspect) -> Int {
  scaled_gap(profile, far, aspect) * near.size
    - scaled_gap(profile, near, aspect) * far.size
    - 2 * near.size * far.size
}

pub spec fn is_closer_in(findings: Findings, profile: Profile, side: Side, aspect: Aspect) -> Bool {
  least_lead(profile, crowd(findings, side), crowd(findings, side.other()), aspect) > 0
}

// The weights make 0.3 m, 4 s, half a person, 15% of the floor and 0.4 m/s all count alike.
pub spec fn is_closer(findings: Findings, profile: Profile, side: Side) -> Bool {
  (near, far) = (crowd(findings, side), crowd(findings, side.other()))
  40 * least_lead(profile, near, far, :spacing)
      + 3 * least_lead(profile, near, far, :pauses)
      + 24 * least_lead(profile, near, far, :company)
      + 80 * least_lead(profile, near, far, :route)
      + 30 * least_lead(profile, near, far, :pace)
    > 0
}
