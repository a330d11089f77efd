// A round of the game. Only this file can make one, and the claims say what's true of them all.
import random
import ./company
import ./fairness
import ./findings { Findings, Sighting }
import ./guests { Guest, Headcount }
import ./habits { Habits }
import ./measures { Profile, is_anyone_stuck, measure_everyone }
import ./mingling { mingle }
import ./sides { BySide, Side }
import ./tape { Pose, Tape }

pub const usual_tries = 600

pub type Round {
  pub readonly guests: List<Guest>,
  pub readonly crowds: BySide<Habits>,
  pub readonly tape: Tape,
  stray: Int,
  profiles: List<Profile>,
  findings: Findings,
  behaviors: List<Habits>,
  tape_seed: Int,
}
  // Exactly one guest doesn't have the habits that go with their badge, and has the other crowd's.
  claim 0 <= @stray < @guests.size and @behaviors.size == @guests.size
  claim every i in 0..@guests.size {
    (@behaviors[i] != @crowds.of(@guests[i].badge)) == (i == @stray)
  }
  claim @behaviors[@stray] == @crowds.of(@guests[@stray].badge.other())
  // The tape that's shown was simulated from those habits, and is the one that was measured.
  claim identical(@tape, mingle(opening_poses(@guests), @behaviors, @tape_seed))
  claim measure_everyone(@tape) == some(@profiles)
  claim @findings == gather(@guests, @profiles, @stray)
  // Everyone starts where they were put before the stray was chosen.
  claim identical(@tape.frames[0], opening_poses(@guests))
  // Nobody walks on the spot.
  claim fairness.is_nobody_stuck(@tape)
  // The stray measures closer to the other crowd, however the readings were rounded.
  claim fairness.is_closer(@findings, @profiles[@stray], @guests[@stray].badge.other())
  // Everyone else is closer to their own crowd, both overall and in some habit on the cards.
  claim every other in @findings.others {
    fairness.is_closer(@findings, other.profile, other.badge)
  }
  claim every other in @findings.others {
    any aspect in habits.differences_between(@crowds) {
      fairness.is_closer_in(@findings, other.profile, other.badge, aspect)
    }
  }
  // A player who suspects each guest in turn, and compares them with the rest by their badges, can
  // clear everyone but the stray.
  claim every i in 0..@guests.size {
    i == @stray or fairness.is_closer(gather(@guests, @profiles, i), @profiles[i], @guests[i].badge)
  }
  // No habit that tells the crowds apart points away from the stray.
  claim every aspect in habits.differences_between(@crowds) {
    fairness.is_closer_in(@findings, @profiles[@stray], @guests[@stray].badge.other(), aspect)
  }
  // Nor do the reveal's rounded figures for it.
  claim every aspect in habits.differences_between(@crowds) {
    fairness.reads_nearer(
      @profiles[@stray],
      @findings.average(@guests[@stray].badge.other()),
      @findings.average(@guests[@stray].badge),
      aspect,
    )
  }
  // Wherever the two crowds are described in different words, the tape bears those words out.
  claim every aspect in habits.differences_between(@crowds) {
    fairness.bears_out(@findings, aspect, @crowds.gold.words(aspect), @crowds.blue.words(aspect))
  }
  // A card's company is the company that its crowd most often talks in.
  claim if habits.differences_between(@crowds).has(:company) {
    every side: Side {
      fairness.keeps_company(@tape, @guests, @stray, side, @crowds.of(side).words(:company))
    }
  }

// These three give the answer away, so package.stet limits who may call them.
pub fn Round.stray(self) -> Int { @stray }
pub fn Round.profiles(self) -> [Profile] { @profiles }
pub fn Round.findings(self) -> read Findings { @findings }

// Gives none if no fair round turns up, which no seed is known to do with the usual tries.
pub fn deal(
  seed: Int,
  headcount: Headcount,
  difference_count: Int,
  most_tries: Int = usual_tries,
) -> Round? {
  claim if result is some(round) {
    identical(round.guests, draw_guests(seed, headcount))
      and round.crowds == draw_crowds(seed, difference_count)
      and round.stray == draw_stray(seed, headcount)
  }

  (invited, stray) = (draw_guests(seed, headcount), draw_stray(seed, headcount))
  crowds = draw_crowds(seed, difference_count)

  // An unfair try is repeated with nothing new but its tape. If anything else were drawn again, the
  // rounds that passed could favor strays in certain spots, or with certain habits.
  var rng = random.stream(seed, 3)
  for _ in 0..most_tries {
    round = rehearse(invited, stray, crowds, rng.below(1_000_000_000))
    if round is not none { return round }
  }

  none
}

// The guests, the stray and the habits come from separate streams of random numbers, and no draw
// sees another. So clothing, starting position and the cards say nothing about who the stray is.
fn draw_guests(seed: Int, headcount: Headcount) -> List<Guest> {
  var rng = random.stream(seed, 0)
  guests.invite(edit rng, headcount)
}

fn draw_stray(seed: Int, headcount: Headcount) -> Int {
  var rng = random.stream(seed, 1)
  rng.below(headcount)
}

fn draw_crowds(seed: Int, difference_count: Int) -> BySide<Habits> {
  var rng = random.stream(seed, 2)
  differences = habits.pick_differences(edit rng, difference_count)
  habits.generate(edit rng, differences)
}

// Simulates and measures one try, and gives it back only if it's fair.
fn rehearse(invited: [Guest], stray: Int, crowds: BySide<Habits>, tape_seed: Int) -> Round? {
  require 0 <= stray < invited.size
  claim if result is some(round) {
    identical(round.guests[..], invited) and round.stray == stray
  }

  if crowds.gold == crowds.blue { return none }
  var behaviors = invited.map(guest => copy crowds.of(guest.badge))
  behaviors[stray] = crowds.of(invited[stray].badge.other())

  recorded = mingle(opening_poses(invited), behaviors, tape_seed)
  if is_anyone_stuck(recorded) { return none }
  profiles = try measure_everyone(recorded)
  found = gather(invited, profiles, stray)
  if not found.is_fair(crowds) or has_second_answer(invited, profiles, stray) { return none }
  if not company.are_cards_true(recorded, invited, stray, crowds) { return none }
  Round {
    guests: invited,
    stray,
    crowds,
    tape: recorded,
    profiles,
    findings: found,
    behaviors,
    tape_seed,
  }
}

// A guest pulls their crowd's average toward themselves, so each is also judged as the stray is,
// against the averages of everyone else.
fn has_second_answer(invited: [Guest], profiles: [Profile], stray: Int) -> Bool {
  claim result or every i, guest in invited {
    i == stray or fairness.is_closer(gather(invited, profiles, i), profiles[i], guest.badge)
  }

  for i, guest in invited {
    if i != stray and not gather(invited, profiles, i).is_closer_to(guest.badge, profiles[i]) {
      return true
    }
  }

  false
}

fn opening_poses(invited: [Guest]) -> List<Pose> {
  claim result.size == invited.size
  claim every i, guest in invited { identical(result[i].place, guest.start) }

  invited.map(guest => Pose { place: guest.start, facing: guest.facing })
}

fn gather(invited: [Guest], profiles: [Profile], stray: Int) -> Findings {
  // Every guest is in the findings once, with their own badge and profile.
  claim result.stray == Sighting { badge: invited[stray].badge, profile: profiles[stray] }
  claim result.others.size == invited.size - 1
  claim every i in 0..invited.size {
    i == stray
      or result.others[if i < stray { i } else { i - 1 }]
        == Sighting { badge: invited[i].badge, profile: profiles[i] }
  }

  var others =
    List.filled_by(invited.size, i => Sighting { badge: invited[i].badge, profile: profiles[i] })
  sighting = others.remove(stray)
  Findings { stray: sighting, others }
}
