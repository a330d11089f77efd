// What each round of a shift is made of. A shift's number decides all five of its rounds.
import random
import ./guests { Headcount }
import ./round { Round }
import ./sides { BySide }

pub const last_shift_number = 999_999
pub type ShiftNumber = Int where 1 <= it <= last_shift_number

// Of the habits in which the crowds differ, the player is `told` some for free.
pub table Level | title: Str       | headcount: Headcount | differences: Int | told: Int {
  coffee        | "Morning coffee" | 14                   | 4                | 4
  luncheon      | "Luncheon"       | 18                   | 4                | 2
  tea           | "Afternoon tea"  | 22                   | 3                | 1
  cocktails     | "Cocktail hour"  | 26                   | 2                | 1
  gala          | "The gala"       | 30                   | 2                | 0
}

const convention_names: List<Text> = [
  "Actuaries", "Beekeepers", "Bell Ringers", "Cartographers", "Cheesemongers", "Clockmakers",
  "Dentists", "Falconers", "Hypnotists", "Librarians", "Locksmiths", "Mimes", "Mycologists",
  "Philatelists", "Piano Tuners", "Retired Spies", "Taxidermists", "Ventriloquists",
  "Volcanologists", "Yodelers",
]

pub fn Level.deal(self, shift: ShiftNumber, most_tries: Int = round.usual_tries) -> Round? {
  round.deal(shift * Level.all.size + Int(self), @headcount, @differences, most_tries: most_tries)
}

// The names are only for show, and have nothing to do with the habits.
pub fn Level.conventions(self, shift: ShiftNumber) -> BySide<Text> {
  var rng = random.new(-shift)
  booked = rng.sample(convention_names, 2 * Level.all.size)
  BySide { gold: booked[2 * Int(self)], blue: booked[2 * Int(self) + 1] }
}

test "no convention is booked twice in a shift" (shift: ShiftNumber) {
  names =
    Level.all.flat_map(level => [level.conventions(shift).gold, level.conventions(shift).blue])
  expect Set.of(names).size == 10
}
