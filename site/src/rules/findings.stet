// Compares the guests with the two crowds, and decides whether a simulated round is fair to ask.
import ./habits { Aspect, Habits }
import ./measures { Profile }
import ./sides { BySide, Side }

pub data Sighting { badge: Side, profile: Profile }

// The stray is the guest who wears the wrong badge.
pub data Findings { stray: Sighting, others: List<Sighting> }

// The smallest gap between two readings that an onlooker could be expected to see.
pub table noticeable_gap(aspect: Aspect) -> Int {
  :spacing => 30
  :pauses  => 400
  :company => 50
  :route   => 15
  :pace    => 40
}

// How unlike two profiles are, in thousandths of a noticeable gap.
pub fn distance(a: Profile, b: Profile) -> Int {
  Aspect.all.sum(aspect => gap(a, b, aspect) * 1000 / noticeable_gap(aspect))
}

pub fn gap(a: Profile, b: Profile, aspect: Aspect) -> Int {
  (Int(a.of(aspect)) - Int(b.of(aspect))).abs()
}

// The average of those who rightly wear a badge. The stray counts toward neither crowd.
pub fn Findings.average(self, side: Side) -> Profile {
  crowd = @others.filter(other => other.badge == side)
  Profile {
    spacing: mean(crowd, :spacing),
    pauses: mean(crowd, :pauses),
    company: mean(crowd, :company),
    route: mean(crowd, :route),
    pace: mean(crowd, :pace),
  }
}

fn mean(crowd: [Sighting], aspect: Aspect) -> u16 {
  total = crowd.sum(member => Int(member.profile.of(aspect)))
  u16((total + crowd.size / 2) / crowd.size)
}

// A tie is closer to neither crowd.
pub fn Findings.is_closer_to(self, side: Side, profile: Profile) -> Bool {
  distance(profile, @average(side)) < distance(profile, @average(side.other()))
}

pub fn Findings.is_fair(self, crowds: BySide<Habits>) -> Bool {
  @is_closer_to(@stray.badge.other(), @stray.profile)
    and @others.all(other => @is_closer_to(other.badge, other.profile))
    and habits.differences_between(crowds)
      .all(aspect => @shows_habit(crowds, aspect) and @gives_stray_away(aspect))
}

// Whether the crowds noticeably differ in this aspect, the way round that their habits say.
fn Findings.shows_habit(self, crowds: BySide<Habits>, aspect: Aspect) -> Bool {
  higher = if crowds.gold.rank(aspect) > crowds.blue.rank(aspect) { Side.gold } else { Side.blue }
  Int(@average(higher).of(aspect)) - Int(@average(higher.other()).of(aspect))
    >= noticeable_gap(aspect)
}

// Whether the stray is nearer to the other crowd in this aspect alone.
pub fn Findings.gives_stray_away(self, aspect: Aspect) -> Bool {
  gap(@stray.profile, @average(@stray.badge.other()), aspect)
    < gap(@stray.profile, @average(@stray.badge), aspect)
}
