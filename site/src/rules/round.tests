import ./guests { Coat, Hair, Hairdo, Skin }
import ./sides { Side }

// Works out how far a guest is from a crowd afresh, in floats and with nothing rounded.
fn unlikeness(round: Round, guest: Int, side: Side) -> F64 {
  var total = 0.0
  for i, scale in [30.0, 400.0, 50.0, 15.0, 40.0] {
    aspect = habits.Aspect.all[i]
    var readings = List<F64>()
    for other, profile in round.profiles {
      if other != round.stray and round.guests[other].badge == side {
        readings.push(F64(profile.of(aspect)))
      }
    }

    total += (F64(round.profiles[guest].of(aspect)) - readings.sum() / F64(readings.size)).abs()
      / scale
  }

  total
}

test "a round is always found, and the stray alone is closer to the other crowd" {
  set_time_limit(2m)
  (headcount, difference_count) = each((14, 4), (22, 3), (30, 2))
  round = deal(each(0..15), headcount, difference_count) else panic("no fair round was found")
  expect round.guests.size == headcount
  expect habits.differences_between(round.crowds).size == difference_count
  for i, guest in round.guests {
    is_astray = unlikeness(round, i, guest.badge.other()) < unlikeness(round, i, guest.badge)
    expect is_astray == (i == round.stray)
  }
}

// Each of these is a way to guess from the opening picture, by picking whoever scores least.
fn hunches(guest: Guest, everyone: [Guest]) -> List<F64> {
  looks = guest.looks
  [
    F64(Int(looks.coat)),
    F64(Int(looks.skin)),
    F64(Int(looks.hair)),
    F64(Int(looks.hairdo)),
    F64(Int(guest.badge)),
    F64(guest.name[0]),
    F64(everyone.count(other => other.badge == guest.badge and other.looks.coat == looks.coat)),
    F64(
      everyone.count(
        other => other.badge == guest.badge and other.start.distance_to(guest.start) < 5.0
      )
    ),
    guest.start.x,
    guest.start.y,
    guest.start.length(),
    guest.facing,
  ]
}

test "guessing from clothes or starting places does no better or worse than chance" {
  set_time_limit(2m)
  sign = each(1.0, -1.0)
  var wins = List.filled(12, 0)
  for seed in 0..4200 {
    (invited, stray) = cast(seed, 14)
    scores = invited.map(guest => hunches(guest, invited))
    for hunch in 0..wins.size {
      guess = List.filled_by(14, i => i).min_by(i => sign * scores[i][hunch])
      if guess == stray { wins[hunch] += 1 }
    }
  }

  // Chance wins 300 times, and 67 is four standard deviations.
  expect wins.all(count => (count - 300).abs() < 67)
}
