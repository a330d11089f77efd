// Saves for the page tests to start from, or to store as another tab would.
import json { Json }
import ./rules/attempt { Attempt, Verdict }
import ./rules/hunches { Hunch }
import ./rules/levels { Level, ShiftNumber }
import ./rules/saved { Saved }
import ./rules/shift { Shift }

pub const missed = judged("Ada", "Zev")
pub const found = judged("Ada", "Ada")
pub const ambling = Hunch { gold: :pace(:slow), blue: :pace(:brisk) }

pub fn judged(accused: Str, stray: Str) -> Attempt {
  Attempt { verdict: Verdict { accused, stray } }
}

// The page puts the best score last, so a test can tell if it has written one of these again.
data Save { best_stars: Int, shift: SavedShift }
Save is Json

data SavedShift { number: ShiftNumber, serial: Int, earlier: List<Attempt>, current: Attempt }
SavedShift is Json

// A shift that has had these rounds, of which the last is the one that's shown.
pub fn save_of(
  rounds: [Attempt],
  number: ShiftNumber = 1,
  serial: Int = 0,
  best_stars: Int = 0,
) -> Text {
  last = rounds.size - 1
  shift = SavedShift { number, serial, earlier: rounds[..last], current: rounds[last] }
  json.encode(Save { best_stars, shift })
}

// Shift 1 at a level, with every earlier round missed.
pub fn save_at(level: Level, current: Attempt = Attempt {}) -> Text {
  save_of(List.filled(Int(level), missed) + [current])
}

// A shift after this many moves, just as the page would write it. Each round takes three: a tip, a
// wrong guess and moving on.
pub fn played(number: ShiftNumber, moves: Int, serial: Int = 0) -> Text {
  var begun = Shift(number, serial: serial)
  for move in 0..moves {
    match move % 3 {
      0 => begun.take_tip(:pace)
      1 => begun.accuse(Verdict { accused: "Ada", stray: "Zev" })
      else => begun.move_on()
    }
  }

  json.encode(Saved(begun))
}
