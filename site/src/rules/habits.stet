// The social habits that a crowd can have, and how two crowds' habits are generated.
import json { Json }
import random { Rng }
import ./fairness
import ./sides { BySide, Side }

// The ways in which crowds can differ. Each is both a habit and something that's measured.
pub table Aspect | title: Str {
  spacing        | "Spacing"
  pauses         | "Pauses"
  company        | "Company"
  route          | "Route"
  pace           | "Pace"
}

// `step_back` is how many meters a guest leaves from the tightest ring that they could form.
pub table Spacing | step_back: F64 | words: Str {
  close           | 0.0            | "Stand nose to nose"
  distant         | 0.55           | "Keep their distance"
}

pub table Pauses | seconds: F64 | words: Str {
  brief          | 3.5          | "Say hello and move on"
  middling       | 7.0          | "Chat for a while"
  long           | 11.5         | "Settle in for long chats"
}

// `radius` is that of the tightest ring of this many people.
pub table Company | seats: Int | radius: F64 | words: Str {
  pairs           | 2          | 0.44        | "Talk in pairs"
  threes          | 3          | 0.52        | "Form rings of three"
  huddles         | 5          | 0.7         | "Gather in big circles"
}

pub table Route | words: Str {
  buffet        | "Circle the buffet"
  direct        | "Go straight to the next chat"
  walls         | "Prowl along the walls"
}

// Speeds are in meters a second.
pub table Pace | speed: F64 | words: Str {
  slow         | 1.25       | "Amble"
  brisk        | 2.1        | "Bustle"
}

pub Spacing is Json
pub Pauses is Json
pub Company is Json
pub Route is Json
pub Pace is Json

pub data Habits { spacing: Spacing, pauses: Pauses, company: Company, route: Route, pace: Pace }

pub fn Habits.words(self, aspect: Aspect) -> Text {
  claim fairness.promise(aspect, result) == @rank(aspect) + 1

  match aspect {
    :spacing => @spacing.words
    :pauses => @pauses.words
    :company => @company.words
    :route => @route.words
    :pace => @pace.words
  }
}

// Each table above is in rising order, so a habit of higher rank should give a higher reading.
pub fn Habits.rank(self, aspect: Aspect) -> Int {
  match aspect {
    :spacing => Int(@spacing)
    :pauses => Int(@pauses)
    :company => Int(@company)
    :route => Int(@route)
    :pace => Int(@pace)
  }
}

pub fn differences_between(crowds: BySide<Habits>) -> List<Aspect> {
  // These are just the aspects in which the crowds are described differently, once each.
  claim every aspect: Aspect {
    result.has(aspect) == (crowds.gold.words(aspect) != crowds.blue.words(aspect))
  }

  claim every i in 1..result.size { Int(result[i - 1]) < Int(result[i]) }

  Aspect.all.filter(aspect => crowds.gold.rank(aspect) != crowds.blue.rank(aspect))
}

// Picks the aspects in which two crowds will differ. The first is always one of the social three,
// so that there's something to see in the conversations.
pub fn pick_differences(edit rng: Rng, count: Int) -> List<Aspect> {
  require 1 <= count <= Aspect.all.size

  social = [Aspect.spacing, Aspect.pauses, Aspect.company]
  first = social[rng.below(social.size)]
  var differences = rng.sample(Aspect.all.filter(aspect => aspect != first), count - 1)
  differences.insert(0, first)
  differences
}

// Habits for both crowds, which are alike except in `differences`.
pub fn generate(edit rng: Rng, differences: [Aspect]) -> BySide<Habits> {
  loop {
    crowds = propose(edit rng, differences)
    if not Side.all.any(side => blurs_company(crowds.of(side), crowds.of(side.other()))) {
      return crowds
    }
  }
}

// Circles are often short of a guest, and most often if their guests soon leave or are slow to come
// back. So these crowds' chats come out too near in size, or too seldom the size on their cards,
// for a fair round to be found soon.
fn blurs_company(smaller: Habits, larger: Habits) -> Bool {
  match (smaller.company, larger.company) {
    (:pairs, :threes) => true
    (:pairs, :huddles) => is_slow_to_return(larger)
    (:threes, :huddles) =>
      is_slow_to_return(larger) or is_slow_to_return(smaller) or smaller.pauses == :brief
    else => false
  }
}

fn is_slow_to_return(crowd: Habits) -> Bool { crowd.route == :walls and crowd.pace == :slow }

fn propose(edit rng: Rng, differences: [Aspect]) -> BySide<Habits> {
  spacing = pick_two(edit rng, Spacing.all, differences.has(:spacing))
  company = pick_two(edit rng, Company.all, differences.has(:company))
  pace = pick_two(edit rng, Pace.all, differences.has(:pace))

  // There isn't room for both crowds to circle the buffet.
  routes = Route.all.filter(choice => choice != :buffet or differences.has(:route))
  route = pick_two(edit rng, routes, differences.has(:route))

  // If everyone's pauses were brief no ring would fill, and if all were long the room would be
  // dull.
  pauses = if differences.has(:pauses) {
    pick_two(edit rng, [Pauses.brief, Pauses.long], true)
  } else {
    (Pauses.middling, Pauses.middling)
  }

  BySide {
    gold: Habits {
      spacing: spacing.0,
      pauses: pauses.0,
      company: company.0,
      route: route.0,
      pace: pace.0,
    },
    blue: Habits {
      spacing: spacing.1,
      pauses: pauses.1,
      company: company.1,
      route: route.1,
      pace: pace.1,
    },
  }
}

fn pick_two<T: Copy>(edit rng: Rng, choices: [T], are_different: Bool) -> (T, T) {
  picked = rng.sample(choices, 2)
  (picked[0], picked[if are_different { 1 } else { 0 }])
}
