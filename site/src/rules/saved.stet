// What is kept in the browser. The shift changes only through `play`, so its score is never lost.
import json { Json }
import ./shift { Shift, rounds_per_shift }

pub type Saved { pub readonly shift: Shift, pub readonly best_stars: Int = 0 }
pub Saved is Json

pub fn Saved.new(shift: Shift) -> Saved { Saved { shift } }

// A first save is written as the game opens, so one with nothing in it is no move.
pub fn Saved.has_moved_since(self, before: Saved?) -> Bool {
  self != (before else Saved(Shift(@shift.number)))
}

pub fn Saved.play(edit self, move: pure fn(edit Shift)) {
  // A shift's stars count once it has had its fifth accusation, whatever the move then does to it.
  claim @best_stars >= old @best_stars
  claim if has_fifth_verdict(old @shift) { @best_stars >= old @shift.stars() }
  claim if has_fifth_verdict(@shift) { @best_stars >= @shift.stars() }

  // Nothing else raises the best score.
  claim @best_stars == old @best_stars
    or (has_fifth_verdict(old @shift) and @best_stars == old @shift.stars())
    or (has_fifth_verdict(@shift) and @best_stars == @shift.stars())

  // An older save may hold a shift that hasn't been counted yet.
  @count_shift()
  move(edit @shift)
  @count_shift()
}

fn Saved.count_shift(edit self) {
  if @shift.earlier.size == rounds_per_shift - 1 and @shift.current.verdict is not none {
    @best_stars = max(@best_stars, @shift.stars())
  }
}

spec fn has_fifth_verdict(shift: Shift) -> Bool {
  shift.level() == :gala and shift.current.verdict is not none
}
