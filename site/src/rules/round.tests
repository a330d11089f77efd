import ./guests { Coat, Hair, Hairdo, Skin }
import ./levels { Level, ShiftNumber }
import ./onlooker { Notes, noticeable_gaps }

type Flaw =
  | wrong_answer
  | second_answer
  | look_alike
  | stuck_guest
  | faint_habit
  | misleading_habit
  | wrong_company

// Judges a tape afresh, with nothing rounded.
fn flaws(invited: [Guest], stray: Int, crowds: BySide<Habits>, recorded: Tape) -> Set<Flaw> {
  var found = Set<Flaw>()
  notes = Notes(invited, recorded, stray)
  on_cards = habits.differences_between(crowds)
  if not (notes.overall_lean(stray) > 0.0) { found.add(:wrong_answer) }
  for guest in 0..invited.size {
    if onlooker.longest_holdup(recorded, guest) >= 5.0 { found.add(:stuck_guest) }
    if guest == stray { continue }
    if not (notes.overall_lean(guest) < 0.0) { found.add(:wrong_answer) }
    if not (notes.suspecting(guest).overall_lean(guest) < 0.0) { found.add(:second_answer) }
    if not on_cards.any(aspect => notes.lean(guest, Int(aspect)) < 0.0) { found.add(:look_alike) }
  }

  for i, aspect in habits.Aspect.all {
    (gold_rank, blue_rank) = (crowds.gold.rank(aspect), crowds.blue.rank(aspect))
    if gold_rank == blue_rank { continue }
    gold_lead = notes.average(:gold, i) - notes.average(:blue, i)
    lead = if gold_rank > blue_rank { gold_lead } else { -gold_lead }
    if not (lead >= noticeable_gaps[i]) { found.add(:faint_habit) }
    if not (notes.lean(stray, i) > 0.0) { found.add(:misleading_habit) }
  }

  for side in Side.all {
    kept = onlooker.company_kept(recorded, notes.crowd(side))
    if on_cards.has(:company) and kept != crowds.of(side).company.words {
      found.add(:wrong_company)
    }
  }

  found
}

fn expect_fair(round: Round) {
  expect flaws(round.guests, round.stray(), round.crowds, round.tape) == Set<Flaw>()
}

test "a round is always found, and the stray alone is closer to the other crowd" {
  set_time_limit(2m)
  level = each(Level.all)
  round =
    deal(each(0..15), level.headcount, level.differences) else panic("no fair round was found")
  expect round.guests.size == level.headcount
  expect habits.differences_between(round.crowds).size == level.differences
  expect_fair(round)
}

// This finds its own tapes, and fails if there are too few. So it still tries each check, whatever
// a change to the simulation does to them.
test "a try is refused for any one flaw, though it has no other" {
  set_time_limit(3m)
  flaw = each(Flaw.stuck_guest, Flaw.second_answer, Flaw.wrong_company)
  var refused = 0
  for seed in 0..1000 {
    (invited, stray, crowds) = (draw_guests(seed, 14), draw_stray(seed, 14), draw_crowds(seed, 2))
    var behaviors = invited.map(guest => copy crowds.of(guest.badge))
    behaviors[stray] = crowds.of(invited[stray].badge.other())
    recorded = mingle(opening_poses(invited), behaviors, seed)
    if flaws(invited, stray, crowds, recorded) != Set.of([flaw]) { continue }
    expect rehearse(invited, stray, crowds, seed) is none
    refused += 1
    if refused == 3 { break }
  }

  expect refused == 3
}

test "in shifts 1 to 40, each crowd talks longest in its card's size of chat" {
  set_time_limit(3m)
  round = each(Level.all).deal(each(1..=40)) else panic("the party was canceled")
  if round.crowds.gold.company == round.crowds.blue.company { return }
  notes = Notes(round.guests, round.tape, round.stray())
  for side in Side.all {
    expect onlooker.company_kept(round.tape, notes.crowd(side))
      == round.crowds.of(side).company.words
  }
}

test "each level's cards have all three kinds of company, and rings of three in a tenth of rounds" {
  level = each(Level.all)
  var rounds_with = [0, 0, 0]
  for seed in 0..1000 {
    crowds = draw_crowds(seed, level.differences)
    if crowds.gold.company == crowds.blue.company { continue }
    for side in Side.all { rounds_with[Int(crowds.of(side).company)] += 1 }
  }

  expect rounds_with.all(count => count >= 100)
}

test "guests still visit the other crowd's chats" {
  set_time_limit(2m)
  level = each(Level.all)
  var talking = 0, mixing = 0
  for shift in 1..=8 {
    round = level.deal(shift) else panic("no fair round was found")
    for frame in 10..=900 by 10 {
      for guest, behavior in round.behaviors {
        company = measures.partners(round.tape, guest, frame)
        if not company.is_empty() { talking += 1 }
        if company.any(other => round.behaviors[other] != behavior) { mixing += 1 }
      }
    }
  }

  // It's about two fifths of the time that they spend talking.
  expect 4 * mixing > talking
}

// This notices a change that makes fair rounds scarce, well before any party has to be canceled.
test "any shift's five rounds are found with most of the search to spare" (shift: ShiftNumber) {
  set_time_limit(3m)
  for level in Level.all {
    expect_fair(
      level.deal(shift, most_tries: usual_tries / 3) else panic("{level.title} is scarce")
    )
  }
}

test "a search that runs out gives no round, rather than an unfair one" {
  shifts = List.filled_by(200, i => ShiftNumber(i + 1))
  unlucky_shift = shifts.first_where(shift => Level.coffee.deal(shift, most_tries: 5) is none)
    else panic("no search ran out")
  expect_fair(Level.coffee.deal(unlucky_shift) else panic("no fair round was found"))
}

// A room of another size has other guests, in other places, and mostly another stray.
test "the crowds' habits are the same whoever the stray is, and wherever they start" {
  seed = each(0..20)
  round = deal(seed, 14, 4) else panic("no fair round was found")
  expect deal(seed, 18, 4)?.crowds == round.crowds
}

// Each of these is a way to guess from the opening picture, by picking whoever scores least.
fn first_impressions(guest: Guest, everyone: [Guest]) -> List<F64> {
  looks = guest.looks
  [
    F64(Int(looks.coat)),
    F64(Int(looks.skin)),
    F64(Int(looks.hair)),
    F64(Int(looks.hairdo)),
    F64(Int(guest.badge)),
    F64(guest.name[0]),
    F64(everyone.count(other => other.badge == guest.badge and other.looks.coat == looks.coat)),
    F64(
      everyone.count(
        other => other.badge == guest.badge and other.start.distance_to(guest.start) < 5.0
      )
    ),
    guest.start.x,
    guest.start.y,
    guest.start.length(),
    guest.facing,
  ]
}

test "guessing from clothes or starting places does no better or worse than chance" {
  set_time_limit(2m)
  sign = each(1.0, -1.0)
  headcount = each(Level.all).headcount
  var wins = List.filled(12, 0)
  for seed in 0..300 * headcount {
    (invited, stray) = (draw_guests(seed, headcount), draw_stray(seed, headcount))
    scores = invited.map(guest => first_impressions(guest, invited))
    for way in 0..wins.size {
      guess = List.filled_by(headcount, i => i).min_by(i => sign * scores[i][way])
      if guess == stray { wins[way] += 1 }
    }
  }

  // Chance wins 300 times, and 67 is about four standard deviations.
  expect wins.all(count => (count - 300).abs() < 67)
}

fn features(guest: Guest, crowds: BySide<Habits>) -> List<Text> {
  looks = guest.looks
  habits.Aspect.all.map(aspect => crowds.of(guest.badge).words(aspect)) + [
    "{looks.coat.name} coat",
    "{looks.skin.name} skin",
    "{looks.hair.name} hair",
    "{looks.hairdo.name} hairdo",
    "{guest.badge.name} badge",
  ]
}

test "a guest with any one coat, skin, hair, badge or card is the stray as often as anyone else" {
  set_time_limit(2m)
  level = each(Level.all)
  headcount = level.headcount
  var wearers = Map<Text, Int>(), strays = Map<Text, Int>()
  for seed in 0..4000 {
    (stray, crowds) = (draw_stray(seed, headcount), draw_crowds(seed, level.differences))
    for i, guest in draw_guests(seed, headcount) {
      for feature in features(guest, crowds) {
        wearers.get_or_insert(feature, 0) += 1
        if i == stray { strays.get_or_insert(feature, 0) += 1 }
      }
    }
  }

  // There are two badges and thirteen habits.
  expect wearers.size == Coat.all.size + Skin.all.size + Hair.all.size + Hairdo.all.size + 2 + 13
  for feature, count in wearers {
    by_chance = F64(count) / F64(headcount)
    expect (F64(strays.get(feature) else 0) - by_chance).abs() < 4.0 * by_chance.sqrt()
  }
}
