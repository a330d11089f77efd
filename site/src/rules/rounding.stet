// Lemmas that a large enough lead between rounded averages is a lead between the exact ones.
import ./fairness {
  crowd, is_closer, is_nearest_to_average, least_lead, reading, scaled_gap, total,
}
import ./findings { Findings, Sighting }
import ./habits { Aspect }
import ./measures { Profile }
import ./sides { Side }

spec fn gap(a: Profile, b: Profile, aspect: Aspect) -> Int {
  (reading(a, aspect) - reading(b, aspect)).abs()
}

pub spec fn weighted_gap(a: Profile, b: Profile) -> Int {
  40 * gap(a, b, :spacing)
    + 3 * gap(a, b, :pauses)
    + 24 * gap(a, b, :company)
    + 80 * gap(a, b, :route)
    + 30 * gap(a, b, :pace)
}

// With its average rounded too, each of the two gaps may be one and a half millionths out.
spec fn sure_lead(profile: Profile, near: Profile, far: Profile, aspect: Aspect) -> Int {
  gap(profile, far, aspect) - gap(profile, near, aspect) - 3
}

proof fn gap_is_near(profile: Profile, members: [Sighting], average: Profile, aspect: Aspect) {
  require is_nearest_to_average(average, members, aspect)
  claim 2
      * (scaled_gap(profile, members, aspect) - gap(profile, average, aspect) * members.size).abs()
    <= members.size
}

pub proof fn keeps_lead(
  findings: Findings,
  profile: Profile,
  side: Side,
  near: Profile,
  far: Profile,
  aspect: Aspect,
) {
  spec near_crowd = crowd(findings, side)
  spec far_crowd = crowd(findings, side.other())

  require is_nearest_to_average(near, near_crowd, aspect)
  require is_nearest_to_average(far, far_crowd, aspect)

  claim least_lead(profile, near_crowd, far_crowd, aspect)
    >= sure_lead(profile, near, far, aspect) * (near_crowd.size * far_crowd.size)

  gap_is_near(profile, near_crowd, near, aspect)
  gap_is_near(profile, far_crowd, far, aspect)
}

pub proof fn keeps_total_lead(
  findings: Findings,
  profile: Profile,
  side: Side,
  near: Profile,
  far: Profile,
) {
  require every aspect: Aspect {
    is_nearest_to_average(near, crowd(findings, side), aspect)
      and is_nearest_to_average(far, crowd(findings, side.other()), aspect)
  }

  require weighted_gap(profile, far) - weighted_gap(profile, near) > 3 * (40 + 3 + 24 + 80 + 30)
  claim is_closer(findings, profile, side)

  keeps_lead(findings, profile, side, near, far, :spacing)
  keeps_lead(findings, profile, side, near, far, :pauses)
  keeps_lead(findings, profile, side, near, far, :company)
  keeps_lead(findings, profile, side, near, far, :route)
  keeps_lead(findings, profile, side, near, far, :pace)
  weighs_leads(
    sure_lead(profile, near, far, :spacing),
    sure_lead(profile, near, far, :pauses),
    sure_lead(profile, near, far, :company),
    sure_lead(profile, near, far, :route),
    sure_lead(profile, near, far, :pace),
    crowd(findings, side).size * crowd(findings, side.other()).size,
  )
}

proof fn weighs_leads(spacing: Int, pauses: Int, company: Int, route: Int, pace: Int, scale: Int) {
  require scale > 0 and 40 * spacing + 3 * pauses + 24 * company + 80 * route + 30 * pace > 0
  claim 40 * (spacing * scale)
      + 3 * (pauses * scale)
      + 24 * (company * scale)
      + 80 * (route * scale)
      + 30 * (pace * scale)
    > 0
}

pub proof fn keeps_difference(
  findings: Findings,
  side: Side,
  high: Profile,
  low: Profile,
  aspect: Aspect,
) {
  spec high_crowd = crowd(findings, side)
  spec low_crowd = crowd(findings, side.other())

  require is_nearest_to_average(high, high_crowd, aspect)
  require is_nearest_to_average(low, low_crowd, aspect)
  require reading(high, aspect) - reading(low, aspect) > fairness.noticeable(aspect) + 2

  claim fairness.is_noticeably_higher(findings, side, aspect)

  compares_totals(
    total(high_crowd, aspect),
    high_crowd.size,
    reading(high, aspect),
    total(low_crowd, aspect),
    low_crowd.size,
    reading(low, aspect),
    fairness.noticeable(aspect) + 1,
  )
}

proof fn compares_totals(
  high_total: Int,
  high_size: Int,
  high: Int,
  low_total: Int,
  low_size: Int,
  low: Int,
  least: Int,
) {
  require high_size > 0 and 2 * (high * high_size - high_total) <= high_size
  require low_size > 0 and 2 * (low_total - low * low_size) <= low_size
  require high - low > least + 1
  claim high_total * low_size - low_total * high_size > least * (high_size * low_size)
}

// The other way round: rounded averages that are alike can't hide a noticeable difference.
pub proof fn keeps_likeness(
  findings: Findings,
  side: Side,
  own: Profile,
  other: Profile,
  aspect: Aspect,
) {
  spec own_crowd = crowd(findings, side)
  spec other_crowd = crowd(findings, side.other())

  require is_nearest_to_average(own, own_crowd, aspect)
  require is_nearest_to_average(other, other_crowd, aspect)

  claim if gap(own, other, aspect) <= fairness.noticeable(aspect) {
    not fairness.is_noticeably_higher(findings, side, aspect)
  }

  bounds_totals(
    total(own_crowd, aspect),
    own_crowd.size,
    reading(own, aspect),
    total(other_crowd, aspect),
    other_crowd.size,
    reading(other, aspect),
    fairness.noticeable(aspect) + 1,
  )
}

proof fn bounds_totals(
  own_total: Int,
  own_size: Int,
  own: Int,
  other_total: Int,
  other_size: Int,
  other: Int,
  most: Int,
) {
  require own_size > 0 and 2 * (own_total - own * own_size) <= own_size
  require other_size > 0 and 2 * (other * other_size - other_total) <= other_size
  claim if own - other < most {
    own_total * other_size - other_total * own_size <= most * (own_size * other_size)
  }
}
