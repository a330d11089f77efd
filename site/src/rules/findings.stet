// Compares the guests with the two crowds, and decides whether a simulated round is fair to ask.
import ./fairness
import ./habits { Aspect, Habits }
import ./measures { Profile, Reading, figure, millionths }
import ./rounding
import ./sides { BySide, Side }

pub data Sighting { badge: Side, profile: Profile }

// The stray is the guest who wears the wrong badge.
pub data Findings { stray: Sighting, others: List<Sighting> }

// The smallest gap between two readings that an onlooker could be expected to see.
pub table noticeable_gap(aspect: Aspect) -> Int {
  :spacing => 300_000
  :pauses  => 4_000_000
  :company => 500_000
  :route   => 150_000
  :pace    => 400_000
}

// Readings and averages are rounded, so a comparison counts only if it's won by more than this
// thousandth of a noticeable gap, which is more than rounding could account for.
const margin = millionths / 1000

// How unlike two profiles are, in millionths of a noticeable gap.
pub fn distance(a: Profile, b: Profile) -> Int {
  // Each of the five gaps is rounded down.
  claim 12 * result <= rounding.weighted_gap(a, b) < 12 * (result + 5)

  Aspect.all.sum(aspect => gap(a, b, aspect))
}

pub fn gap(a: Profile, b: Profile, aspect: Aspect) -> Int {
  (Int(a.of(aspect)) - Int(b.of(aspect))).abs() * millionths / noticeable_gap(aspect)
}

// The average of those who rightly wear a badge. The stray counts toward neither crowd.
pub fn Findings.average(self, side: Side) -> Profile {
  claim every aspect: Aspect {
    fairness.is_nearest_to_average(result, fairness.crowd(self, side), aspect)
  }

  crowd = @others.filter(other => other.badge == side)
  Profile {
    spacing: mean(crowd, :spacing),
    pauses: mean(crowd, :pauses),
    company: mean(crowd, :company),
    route: mean(crowd, :route),
    pace: mean(crowd, :pace),
  }
}

fn mean(crowd: [Sighting], aspect: Aspect) -> Reading {
  total = crowd.sum(member => Int(member.profile.of(aspect)))
  Reading((total + crowd.size / 2) / crowd.size)
}

// A tie is closer to neither crowd.
pub fn Findings.is_closer_to(self, side: Side, profile: Profile) -> Bool {
  claim if result { fairness.is_closer(self, profile, side) }

  (near, far) = (@average(side), @average(side.other()))
  if distance(profile, near) + margin >= distance(profile, far) { return false }
  proof rounding.keeps_total_lead(self, profile, side, near, far)
  true
}

pub fn Findings.is_fair(self, crowds: BySide<Habits>) -> Bool {
  on_cards = habits.differences_between(crowds)
  @is_closer_to(@stray.badge.other(), @stray.profile)
    and @others.all(other => @is_closer_to(other.badge, other.profile))
    and @others.all(
      other => on_cards.any(aspect => @is_closer_in(aspect, other.badge, other.profile))
    )
    and on_cards.all(aspect => @shows_habit(crowds, aspect) and @gives_stray_away(aspect))
}

// What the reveal says of one aspect.
pub fn Findings.conclusion(self, crowds: BySide<Habits>, aspect: Aspect) -> Text {
  spec apart =
    (fairness.reading(@average(:gold), aspect) - fairness.reading(@average(:blue), aspect)).abs()
  spec is_on_cards = crowds.gold.words(aspect) != crowds.blue.words(aspect)
  claim (result == "Giveaway") == is_on_cards
  claim (result == "Not on the cards") == (not is_on_cards and apart > fairness.noticeable(aspect))
  claim (result == "Shared habit") == (not is_on_cards and apart <= fairness.noticeable(aspect))

  // The player is never told that the crowds share a habit in which their guests plainly differ.
  claim if result == "Shared habit" {
    every side: Side { not fairness.is_noticeably_higher(self, side, aspect) }
  }

  if habits.differences_between(crowds).has(aspect) { return "Giveaway" }
  (gold, blue) = (@average(:gold), @average(:blue))
  proof rounding.keeps_likeness(self, :gold, gold, blue, aspect)
  proof rounding.keeps_likeness(self, :blue, blue, gold, aspect)
  difference = Int(gold.of(aspect)) - Int(blue.of(aspect))
  if difference.abs() > noticeable_gap(aspect) { "Not on the cards" } else { "Shared habit" }
}

// Whether the crowds noticeably differ in this aspect, the way round that their habits say.
fn Findings.shows_habit(self, crowds: BySide<Habits>, aspect: Aspect) -> Bool {
  require crowds.gold.rank(aspect) != crowds.blue.rank(aspect)
  claim if result {
    fairness.bears_out(self, aspect, crowds.gold.words(aspect), crowds.blue.words(aspect))
  }

  higher = if crowds.gold.rank(aspect) > crowds.blue.rank(aspect) { Side.gold } else { Side.blue }
  @is_noticeably_higher(higher, aspect)
}

fn Findings.is_noticeably_higher(self, side: Side, aspect: Aspect) -> Bool {
  claim if result { fairness.is_noticeably_higher(self, side, aspect) }

  (high, low) = (@average(side), @average(side.other()))
  if high.of(aspect) < low.of(aspect) or gap(high, low, aspect) <= millionths + margin {
    return false
  }

  proof rounding.keeps_difference(self, side, high, low, aspect)
  true
}

// The player sees only the reveal's rounded figures, so those have to show it too.
fn Findings.gives_stray_away(self, aspect: Aspect) -> Bool {
  claim if result {
    fairness.is_closer_in(self, @stray.profile, @stray.badge.other(), aspect)
      and fairness.reads_nearer(
        @stray.profile,
        @average(@stray.badge.other()),
        @average(@stray.badge),
        aspect,
      )
  }

  shown = figure(aspect, @stray.profile.of(aspect))
  near = figure(aspect, @average(@stray.badge.other()).of(aspect))
  far = figure(aspect, @average(@stray.badge).of(aspect))
  @is_closer_in(aspect, @stray.badge.other(), @stray.profile)
    and (shown - near).abs() < (shown - far).abs()
}

// Whether a profile is closer to this side's crowd in one aspect alone.
fn Findings.is_closer_in(self, aspect: Aspect, side: Side, profile: Profile) -> Bool {
  claim if result { fairness.is_closer_in(self, profile, side, aspect) }

  (near, far) = (@average(side), @average(side.other()))
  proof rounding.keeps_lead(self, profile, side, near, far, aspect)
  gap(profile, near, aspect) + margin < gap(profile, far, aspect)
}
