const usual = Habits {
  spacing: :close,
  pauses: :brief,
  company: :pairs,
  route: :direct,
  pace: :slow,
}

const crowds = BySide { gold: usual, blue: Habits { ..usual, spacing: :distant, pauses: :long } }

fn in_hundredths(readings: [Reading]) -> Profile {
  Profile {
    spacing: 10_000 * readings[0],
    pauses: 10_000 * readings[1],
    company: 10_000 * readings[2],
    route: 10_000 * readings[3],
    pace: 10_000 * readings[4],
  }
}

fn seen(badge: Side, spacing: Reading, pauses: Reading, pace: Reading = 125) -> Sighting {
  Sighting { badge, profile: in_hundredths([spacing, pauses, 200, 50, pace]) }
}

// The gold crowd averages 90 and 500, and the blue crowd 160 and 1500.
fn with_stray(stray: Sighting) -> Findings {
  Findings {
    stray,
    others: [
      seen(:gold, 80, 400), seen(:blue, 150, 1400), seen(:gold, 100, 600), seen(:blue, 170, 1600),
    ],
  }
}

// The gaps are one, two, three, four and five times what's noticeable.
expect distance(in_hundredths([100, 1300, 200, 80, 100]), in_hundredths([130, 500, 350, 20, 300]))
  == 15_000_000

test "a crowd's average leaves the stray out, and is rounded to the nearest" {
  var findings = with_stray(seen(:gold, 900, 9000))
  expect findings.average(:gold) == seen(:gold, 90, 500).profile
  findings.others.push(seen(:blue, 162, 1501))
  expect findings.average(:blue)
    == Profile { ..seen(:blue, 0, 0).profile, spacing: 1_606_667, pauses: 15_003_333 }
}

test "a round is fair only if the stray is closer to the other crowd" {
  expect with_stray(seen(:gold, 126, 1005)).is_fair(crowds)
  expect with_stray(seen(:blue, 90, 500)).is_fair(crowds)
  expect not with_stray(seen(:gold, 90, 500)).is_fair(crowds)
  expect not with_stray(seen(each(Side.all), 125, 1000)).is_fair(crowds)
}

test "a habit that the crowds share still counts toward who is closer" {
  var findings = with_stray(seen(:gold, 126, 1005))
  findings.others[1] = seen(:blue, 150, 1400, pace: 145)
  expect not findings.is_fair(crowds)
}

test "a round isn't fair if a second guest could be taken for the stray" {
  var findings = with_stray(seen(:gold, 160, 1500))
  findings.others.push(seen(:blue, 90, 500))
  expect not findings.is_fair(crowds)
}

test "an innocent guest may fit the other crowd in some habits on the cards, but not in all" {
  (spacing, is_fair) = each((120, true), (140, false))

  // Pace isn't on the cards, and is all that keeps the last guest closer to their own crowd.
  findings = Findings {
    stray: seen(:gold, 160, 1500, pace: 400),
    others: [
      seen(:gold, 80, 400),
      seen(:gold, 100, 600),
      seen(:blue, 160, 1500, pace: 400),
      seen(:gold, Reading(spacing), 1300),
    ],
  }

  expect findings.is_closer_to(:gold, findings.others[3].profile)
  expect findings.is_fair(crowds) == is_fair
}

test "a round isn't fair if one of the habits points away from the stray" {
  expect not with_stray(seen(:gold, 120, 1500)).is_fair(crowds)
}

test "a round isn't fair if a crowd doesn't show a habit that it's said to have" {
  findings = with_stray(seen(:gold, 160, 1500))
  expect not findings.is_fair(BySide { gold: crowds.blue, blue: crowds.gold })

  faint = Findings { ..findings, others: [seen(:gold, 100, 500), seen(:blue, 129, 1500)] }
  expect not faint.is_fair(crowds)
}

test "a lead so small that rounding could have made it counts as a tie" {
  var stray = seen(:gold, 125, 1000)
  stray.profile.spacing += 1
  findings = with_stray(stray)
  expect not findings.is_closer_to(each(Side.all), stray.profile)
  expect not findings.gives_stray_away(:spacing)
  expect not findings.is_closer_in(:spacing, :blue, stray.profile)
}

test "a round isn't fair if the reveal would show the stray midway between the crowds" {
  expect with_stray(seen(:gold, 126, 1005)).is_fair(crowds)
  expect not with_stray(seen(:gold, 126, 1004)).is_fair(crowds)
}

test "a habit that isn't on the cards is shared only up to a noticeable gap" {
  (route, words) = each(
    (520_000, "Not on the cards"),
    (470_001, "Not on the cards"),
    (470_000, "Shared habit"),
    (400_000, "Shared habit"),
  )
  (lower, profile) = (each(Side.all), seen(:gold, 90, 500).profile)
  findings = Findings {
    stray: seen(:gold, 160, 1500),
    others: [
      Sighting { badge: lower, profile: Profile { ..profile, route: 320_000 } },
      Sighting { badge: lower.other(), profile: Profile { ..profile, route: Reading(route) } },
    ],
  }

  expect findings.conclusion(crowds, :route) == words
  expect findings.conclusion(BySide { ..crowds, gold: Habits { ..usual, route: :buffet } }, :route)
    == "Giveaway"
}
