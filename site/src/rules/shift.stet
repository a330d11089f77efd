// A player's way through the five rounds of a shift, and their score.
import json { Json }
import ./levels { Level, ShiftNumber }

pub const rounds_per_shift = 5
pub const stars_per_round = 3
pub const stars_per_shift = rounds_per_shift * stars_per_round
pub const tails_per_round = 3

// These are guests' names, which are never shared within a round.
pub data Verdict { accused: Text, stray: Text }
pub Verdict is Json

pub fn Verdict.is_right(self) -> Bool { @accused == @stray }

pub type TipCount = Int where 0 <= it < stars_per_round

// The names of the guests in the notebook, in the order that they were tailed.
pub type Tails = List<Text> where it.size <= tails_per_round

pub data Attempt {
  tips: TipCount = 0,
  verdict: Verdict? = none,
  ruled_out: List<Text> = [],
  tails: Tails = [],
}

pub Attempt is Json

pub fn Attempt.tails_left(self) -> Int { tails_per_round - @tails.size }

pub fn Attempt.stars_at_stake(self) -> Int { stars_per_round - @tips }

pub fn Attempt.stars(self) -> Int {
  // Finding the stray always earns something, however many tips it took, and nothing else does.
  claim (result > 0) == (@verdict is some(verdict) and verdict.accused == verdict.stray)
  claim result == 0 or result == 3 - @tips

  if @verdict is some(verdict) and verdict.is_right() { @stars_at_stake() } else { 0 }
}

pub type Shift {
  pub readonly number: ShiftNumber,
  pub readonly earlier: List<Attempt> = [],
  pub readonly current: Attempt = Attempt {},
  pub readonly is_over: Bool = false,
} where earlier.size < rounds_per_shift

pub Shift is Json

pub fn Shift.new(number: ShiftNumber) -> Shift { Shift { number } }

pub fn Shift.level(self) -> Level { Level.all[@earlier.size] }
pub fn Shift.attempts(self) -> List<Attempt> { @earlier + [@current] }

pub fn Shift.stars(self) -> Int {
  claim result == @earlier.sum(earned) + earned(@current)
  claim 0 <= result <= 15

  @attempts().sum(attempt => attempt.stars())
}

spec fn earned(attempt: Attempt) -> Int {
  verdict = attempt.verdict else return 0
  if verdict.accused == verdict.stray { 3 - attempt.tips } else { 0 }
}

// How many of the differences between the crowds the player has been told of.
pub fn Shift.known_differences(self) -> Int {
  if @current.verdict is none { @level().told + @current.tips } else { @level().differences }
}

pub fn Shift.can_take_tip(self) -> Bool { @known_differences() < @level().differences }

pub fn Shift.take_tip(edit self) {
  // Stars that have been won can't be spent.
  claim if old @current.verdict is not none { identical(self, old self) }

  // A tip tells one more habit if any is left, and a star is charged just when it does.
  spec bought = if old @known_differences() < old @level().differences { 1 } else { 0 }
  claim @known_differences() == old @known_differences() + bought
  claim @current.tips == old @current.tips + bought
  claim identical(self, Shift {
    ..old self,
    current: Attempt { ..old @current, tips: @current.tips },
  })

  // No level has so many tips that the last star could be spent.
  claim never panics

  if @can_take_tip() { @current.tips += 1 }
}

pub fn Shift.toggle_ruled_out(edit self, name: Text) {
  // The player's marks never affect their score.
  claim identical(self, Shift {
    ..old self,
    current: Attempt { ..old @current, ruled_out: @current.ruled_out },
  })

  if @current.verdict is not none { return }
  if @current.ruled_out.has(name) {
    @current.ruled_out.retain(other => other != name)
  } else {
    @current.ruled_out.push(name)
  }
}

pub fn Shift.tail(edit self, name: Text) {
  // A guest takes a tail only once, and only while one is left and nobody has been accused.
  spec before = old @current.tails
  spec is_taken = old @current.verdict is none and before.size < 3 and not before.has(name)
  claim if is_taken { @current.tails == before + [name] } else { @current.tails == before }

  // No fourth guest is given up, and none of the three makes way for another.
  claim @current.tails.size <= 3 and every tailed in before { @current.tails.has(tailed) }

  // It costs nothing.
  claim identical(self, Shift {
    ..old self,
    current: Attempt { ..old @current, tails: @current.tails },
  })

  if @current.verdict is none and @current.tails_left() > 0 and not @current.tails.has(name) {
    @current.tails.push(name)
  }
}

pub fn Shift.accuse(edit self, verdict: Verdict) {
  // There's one accusation to a round.
  claim @current.verdict == some((old @current.verdict) else verdict)
  claim identical(self, Shift {
    ..old self,
    current: Attempt { ..old @current, verdict: @current.verdict },
  })

  if @current.verdict is none { @current.verdict = verdict }
}

pub fn Shift.move_on(edit self) {
  // No round can be skipped.
  claim if old @current.verdict is none { identical(self, old self) }

  // Each round's result is kept, the next starts afresh, and the shift ends after the fifth.
  claim if old @current.verdict is not none and old @earlier.size < 4 {
    @earlier == old @earlier + [old @current]
      and @current == Attempt { tips: 0, verdict: none, ruled_out: [], tails: [] }
      and @number == old @number
      and @is_over == old @is_over
  }

  claim if old @current.verdict is not none and old @earlier.size == 4 {
    identical(self, Shift { ..old self, is_over: true })
  }

  if @current.verdict is none { return }
  if @earlier.size == rounds_per_shift - 1 {
    @is_over = true
  } else {
    @earlier.push(replace(edit @current, Attempt {}))
  }
}

pub table rank(stars: Int) -> Str {
  15      => "House Detective"
  12..=14 => "Head Concierge"
  8..=11  => "Keen Bellhop"
  4..=7   => "Coat Check Trainee"
  else    => "Potted Palm"
}
