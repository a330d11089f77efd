// Lemmas that a large enough lead between rounded averages is a lead between the exact ones.
import ./fairness {
  crowd, is_closer, is_closer_in, is_nearest_to_average, least_lead, reading, scaled_gap,
}
import ./findings { Findings, Sighting }
import ./habits { Aspect }
import ./measures { Profile }
import ./sides { Side }

spec fn gap(a: Profile, b: Profile, aspect: Aspect) -> Int {
  (reading(a, aspect) - reading(b, aspect)).abs()
}

// With its average rounded too, each of the two gaps may be one and a half millionths out.
spec fn sure_lead(profile: Profile, near: Profile, far: Profile, aspect: Aspect) -> Int {
  gap(profile, far, aspect) - gap(profile, near, aspect) - 3
}

proof fn gap_is_near(profile: Profile, members: [Sighting], average: Profile, aspect: Aspect) {
  require is_nearest_to_average(average, members, aspect)
  claim 2
      * (scaled_gap(profile, members, aspect) - gap(profile, average, aspect) * members.size).abs()
    <= members.size
}

pub proof fn keeps_lead(
  findings: Findings,
  profile: Profile,
  side: Side,
  near: Profile,
  far: Profile,
  aspect: Aspect,
) {
  spec near_crowd = crowd(findings, side)
  spec far_crowd = crowd(findings, side.other())

  require is_nearest_to_average(near, near_crowd, aspect)
  require is_nearest_to_average(far, far_crowd, aspect)

  claim least_lead(profile, near_crowd, far_crowd, aspect)
    >= sure_lead(profile, near, far, aspect) * (near_crowd.size * far_crowd.size)

  gap_is_near(profile, near_crowd, near, aspect)
  gap_is_near(profile, far_crowd, far, aspect)
}

pub proof fn keeps_total_lead(
  findings: Findings,
  profile: Profile,
  side: Side,
  near: Profile,
  far: Profile,
) {
  require every aspect: Aspect {
    is_nearest_to_average(near, crowd(findings, side), aspect)
      and is_nearest_to_average(far, crowd(findings, side.other()), aspect)
  }

  require 40 * sure_lead(profile, near, far, :spacing)
      + 3 * sure_lead(profile, near, far, :pauses)
      + 24 * sure_lead(profile, near, far, :company)
      + 80 * sure_lead(profile, near, far, :route)
      + 30 * sure_lead(profile, near, far, :pace)
    > 0
  claim is_closer(findings, profile, side)

  keeps_lead(findings, profile, side, near, far, :spacing)
  keeps_lead(findings, profile, side, near, far, :pauses)
  keeps_lead(findings, profile, side, near, far, :company)
  keeps_lead(findings, profile, side, near, far, :route)
  keeps_lead(findings, profile, side, near, far, :pace)
}
