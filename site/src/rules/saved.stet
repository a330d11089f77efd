// What is kept in the browser. The shift changes only through `play`, so its score is never lost.
import json { Json }
import ./attempt { Attempt }
import ./levels { ShiftNumber }
import ./shift { Shift }

pub type Saved { pub readonly shift: Shift, pub readonly best_stars: Int = 0 }
pub Saved is Json

pub fn Saved.new(shift: Shift) -> Saved { Saved { shift } }

pub fn Saved.first(number: ShiftNumber, serial: Int) -> Saved {
  Saved(Shift(number, serial: serial))
}

// A first save is written as the game opens, so one with nothing in it is no move.
pub fn Saved.has_moved_since(self, before: Saved?) -> Bool {
  self != (before else Saved.first(@shift.number, @shift.serial))
}

pub fn Saved.play(edit self, move: pure fn(edit Shift)) {
  // A shift's stars count once it has had its fifth accusation, whatever the move then does to it.
  claim @best_stars >= old @best_stars
  claim if has_fifth_verdict(old @shift) { @best_stars >= old @shift.stars() }
  claim if has_fifth_verdict(@shift) { @best_stars >= @shift.stars() }

  // Nothing else raises the best score.
  claim @best_stars == old @best_stars
    or (has_fifth_verdict(old @shift) and @best_stars == old @shift.stars())
    or (has_fifth_verdict(@shift) and @best_stars == @shift.stars())

  // An older save may hold a shift that hasn't been counted yet.
  @count_shift()
  move(edit @shift)
  @count_shift()
}

// `agreed` is the shift that the player said they would give up, as it stood when they were asked.
// Returns false if they have to be asked about the one that's here.
pub fn Saved.follow_link(edit self, number: ShiftNumber, agreed: Shift?) -> Bool {
  spec before = old @shift
  spec has_work =
    not before.is_over and not (before.earlier.is_empty() and before.current == Attempt {})

  // No work is lost unless the player agreed to lose that very shift, and no rounds that are left
  // to play if they agreed only to miss a report.
  claim if has_work and @shift != before {
    agreed is some(asked)
      and asked.serial == before.serial
      and asked.number == before.number
      and (has_fifth_verdict(before) or not has_fifth_verdict(asked))
  }

  // Otherwise it opens its shift, from the start unless that's the one that's here.
  claim if not has_work or agreed == some(before) { result }
  claim result == (@shift.number == number)
  claim if result and before.number != number {
    @shift.is_untouched() and @shift.serial > before.serial
  } else {
    identical(self, old self)
  }

  if @shift.number == number { return true }
  is_given_up = agreed is some(asked) and @shift.carries_on(asked)
  if not (@shift.is_over or @shift.is_untouched() or is_given_up) { return false }
  @play(it => it.replace_with(number))
  true
}

fn Saved.count_shift(edit self) {
  if @shift.has_all_verdicts() { @best_stars = max(@best_stars, @shift.stars()) }
}

spec fn has_fifth_verdict(shift: Shift) -> Bool {
  shift.level() == :gala and shift.current.verdict is not none
}
