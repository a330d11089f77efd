// What the player has done in one round, and what it has earned them.
import json { Json }
import ./hunches { Hunch }

pub const stars_per_round = 3
pub const tails_per_round = 3

// The first two are guests' names, which are never shared within a round. `answers` has the hunches
// that were right to write, so nothing can be marked until there's a verdict.
pub data Verdict { accused: Text, stray: Text, answers: List<Hunch> = [] }
pub Verdict is Json

pub fn Verdict.is_right(self) -> Bool { @accused == @stray }

pub type TipCount = Int where 0 <= it < stars_per_round

// The names of the guests that a round has given up, in the order that they last entered the
// notebook.
pub type Tails = List<Text> where it.size <= tails_per_round

pub data Attempt {
  tips: TipCount = 0,
  verdict: Verdict? = none,
  ruled_out: List<Text> = [],
  tails: Tails = [],
  wiped_tails: List<Text> = [],  // These are out of the notebook, but their tails are still spent.
  hunches: List<Hunch> = [],     // The one last written or changed is last.
}

pub Attempt is Json

pub fn Attempt.tails_left(self) -> Int { tails_per_round - @tails.size }

pub fn Attempt.notebook(self) -> List<Text> {
  // The notebook shows nobody that a tail wasn't spent on, and leaves out only the wiped.
  claim every name: Text {
    result.has(name) == (@tails.has(name) and not @wiped_tails.has(name))
  }

  @tails.filter(name => not @wiped_tails.has(name))
}

pub fn Attempt.has_notes(self) -> Bool {
  not (@ruled_out.is_empty() and @hunches.is_empty() and @notebook().is_empty())
}

pub fn Attempt.stars_at_stake(self) -> Int { stars_per_round - @tips }

pub fn Attempt.stars(self) -> Int {
  // Finding the stray always earns something, however many tips it took, and nothing else does.
  claim (result > 0) == (@verdict is some(verdict) and verdict.accused == verdict.stray)
  claim result == 0 or result == 3 - @tips

  if @verdict is some(verdict) and verdict.is_right() { @stars_at_stake() } else { 0 }
}

pub fn Attempt.rosettes(self) -> Int {
  // Whoever was accused, each right hunch earns one, and none does before the accusation.
  claim if @verdict is some(verdict) {
    result == @hunches.count(hunch => any answer in verdict.answers { answer == hunch })
  } else {
    result == 0
  }

  verdict = @verdict else return 0
  @hunches.count(hunch => verdict.answers.has(hunch))
}
