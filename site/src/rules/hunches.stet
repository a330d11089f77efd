// A hunch is the player's guess at one line of the two cards.
import json { Json }
import ./habits { Aspect, Company, Habits, Pace, Pauses, Route, Spacing, differences_between }
import ./sides { BySide }

pub type Habit = spacing(Spacing) | pauses(Pauses) | company(Company) | route(Route) | pace(Pace)
pub Habit is Json

pub table aspect_of(habit: Habit) -> Aspect {
  :spacing(_) => :spacing
  :pauses(_)  => :pauses
  :company(_) => :company
  :route(_)   => :route
  :pace(_)    => :pace
}

pub fn Habit.words(self) -> Text {
  match self {
    :spacing(spacing) => spacing.words
    :pauses(pauses) => pauses.words
    :company(company) => company.words
    :route(route) => route.words
    :pace(pace) => pace.words
  }
}

// Every habit that a card can show. Crowds have middling pauses only when both do, so none shows
// that. This is told nothing about the round, so it can't hint at the answer.
pub fn offered(aspect: Aspect) -> List<Habit> {
  match aspect {
    :spacing => Spacing.all.map(spacing => Habit.spacing(spacing))
    :pauses => [:pauses(:brief), :pauses(:long)]
    :company => Company.all.map(company => Habit.company(company))
    :route => Route.all.map(route => Habit.route(route))
    :pace => Pace.all.map(pace => Habit.pace(pace))
  }
}

pub data Hunch { gold: Habit, blue: Habit }
  where gold != blue and aspect_of(gold) == aspect_of(blue)

pub Hunch is Json

pub fn Hunch.aspect(self) -> Aspect { aspect_of(@gold) }

// The hunches that would be right about these crowds.
pub fn answers(crowds: BySide<Habits>) -> List<Hunch> {
  claim every hunch: Hunch {
    result.has(hunch)
      == (hunch.gold.words() == crowds.gold.words(hunch.aspect())
        and hunch.blue.words() == crowds.blue.words(hunch.aspect()))
  }

  differences_between(crowds).map(aspect => Hunch {
    gold: habit_in(crowds.gold, aspect),
    blue: habit_in(crowds.blue, aspect),
  })
}

fn habit_in(crowd: Habits, aspect: Aspect) -> Habit {
  match aspect {
    :spacing => :spacing(crowd.spacing)
    :pauses => :pauses(crowd.pauses)
    :company => :company(crowd.company)
    :route => :route(crowd.route)
    :pace => :pace(crowd.pace)
  }
}
