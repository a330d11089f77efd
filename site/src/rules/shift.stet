// A player's way through the five rounds of a shift, and their score. The moves that change
// it are in shift_moves.stet.
import json { Json }
import ./attempt { Attempt, Verdict, stars_per_round, tails_per_round }
import ./habits { Aspect }
import ./hunches { Hunch }
import ./levels { Level, ShiftNumber }

part shift_moves, shift_lemmas

pub const rounds_per_shift = 5
pub const stars_per_shift = rounds_per_shift * stars_per_round
pub const rosettes_per_shift = Level.all.sum(untold)

pub type Shift {
  pub readonly number: ShiftNumber,
  pub readonly earlier: List<Attempt> = [],
  pub readonly current: Attempt = Attempt {},
  pub readonly is_over: Bool = false,
  // Tells it from the shifts before it, even if it's a replay of one.
  pub readonly serial: Int = 0,
} where earlier.size < rounds_per_shift
  // Nobody can hedge, by two hunches on one measure or more than there are habits left to spot.
  claim every aspect in Aspect.all {
    @current.hunches.count(hunch => hunch.aspect() == aspect) <= 1
  }
  claim @current.hunches.size <= max(0, untold(Level.all[@earlier.size]) - @current.tips)

pub Shift is Json

fn untold(level: Level) -> Int { level.differences - level.told }

pub fn Shift.new(number: ShiftNumber, serial: Int = 0) -> Shift { Shift { number, serial } }

pub fn Shift.is_untouched(self) -> Bool { self == Shift(@number, serial: @serial) }

fn Shift.accusations(self) -> Int {
  @earlier.size + (if @current.verdict is none { 0 } else { 1 })
}

pub fn Shift.has_all_verdicts(self) -> Bool { @accusations() == rounds_per_shift }

// Whether this is the same shift, as it was or further on. The serial isn't enough, since a tab
// that has an older page leaves it out.
pub fn Shift.carries_on(self, from: Shift) -> Bool {
  @serial == from.serial and @number == from.number and @accusations() >= from.accusations()
}

pub fn Shift.level(self) -> Level { Level.all[@earlier.size] }
pub fn Shift.attempts(self) -> List<Attempt> { @earlier + [@current] }

pub fn Shift.stars(self) -> Int {
  claim result == @earlier.sum(earned) + earned(@current)
  claim 0 <= result <= 15

  @attempts().sum(attempt => attempt.stars())
}

pub fn Shift.rosettes(self) -> Int { @attempts().sum(attempt => attempt.rosettes()) }

spec fn earned(attempt: Attempt) -> Int {
  verdict = attempt.verdict else return 0
  if verdict.accused == verdict.stray { 3 - attempt.tips } else { 0 }
}

// How many of the differences between the crowds the player has been told of.
pub fn Shift.known_differences(self) -> Int {
  if @current.verdict is none { @level().told + @current.tips } else { @level().differences }
}

pub fn Shift.left_to_spot(self) -> Int { @level().differences - @known_differences() }
pub fn Shift.can_take_tip(self) -> Bool { @left_to_spot() > 0 }
