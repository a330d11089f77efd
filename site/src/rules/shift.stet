// A player's way through the five rounds of a shift, and their score.
import json { Json }
import ./attempt { Attempt, Verdict, stars_per_round, tails_per_round }
import ./habits { Aspect }
import ./hunches { Hunch }
import ./levels { Level, ShiftNumber }

pub const rounds_per_shift = 5
pub const stars_per_shift = rounds_per_shift * stars_per_round
pub const rosettes_per_shift = Level.all.sum(untold)

pub type Shift {
  pub readonly number: ShiftNumber,
  pub readonly earlier: List<Attempt> = [],
  pub readonly current: Attempt = Attempt {},
  pub readonly is_over: Bool = false,
  // Tells it from the shifts before it, even if it's a replay of one.
  pub readonly serial: Int = 0,
} where earlier.size < rounds_per_shift
  // Nobody can hedge, by two hunches on one measure or more than there are habits left to spot.
  claim every aspect in Aspect.all {
    @current.hunches.count(hunch => hunch.aspect() == aspect) <= 1
  }
  claim @current.hunches.size <= max(0, untold(Level.all[@earlier.size]) - @current.tips)

pub Shift is Json

fn untold(level: Level) -> Int { level.differences - level.told }

pub fn Shift.new(number: ShiftNumber, serial: Int = 0) -> Shift { Shift { number, serial } }

pub fn Shift.replace_with(edit self, number: ShiftNumber) {
  claim @number == number and @is_untouched()
  claim @serial > old @serial

  self = Shift(number, serial: @serial + 1)
}

pub fn Shift.is_untouched(self) -> Bool { self == Shift(@number, serial: @serial) }

fn Shift.accusations(self) -> Int {
  @earlier.size + (if @current.verdict is none { 0 } else { 1 })
}

pub fn Shift.has_all_verdicts(self) -> Bool { @accusations() == rounds_per_shift }

// Whether this is the same shift, as it was or further on. The serial isn't enough, since a tab
// that has an older page leaves it out.
pub fn Shift.carries_on(self, from: Shift) -> Bool {
  @serial == from.serial and @number == from.number and @accusations() >= from.accusations()
}

pub fn Shift.level(self) -> Level { Level.all[@earlier.size] }
pub fn Shift.attempts(self) -> List<Attempt> { @earlier + [@current] }

pub fn Shift.stars(self) -> Int {
  claim result == @earlier.sum(earned) + earned(@current)
  claim 0 <= result <= 15

  @attempts().sum(attempt => attempt.stars())
}

pub fn Shift.rosettes(self) -> Int { @attempts().sum(attempt => attempt.rosettes()) }

spec fn earned(attempt: Attempt) -> Int {
  verdict = attempt.verdict else return 0
  if verdict.accused == verdict.stray { 3 - attempt.tips } else { 0 }
}

// How many of the differences between the crowds the player has been told of.
pub fn Shift.known_differences(self) -> Int {
  if @current.verdict is none { @level().told + @current.tips } else { @level().differences }
}

pub fn Shift.left_to_spot(self) -> Int { @level().differences - @known_differences() }
pub fn Shift.can_take_tip(self) -> Bool { @left_to_spot() > 0 }

// `told` is the measure that the tip tells.
pub fn Shift.take_tip(edit self, told: Aspect) {
  // Stars that have been won can't be spent.
  claim if old @current.verdict is not none { identical(self, old self) }

  // A tip tells one more habit if any is left, and a star is charged just when it does.
  spec bought = if old @known_differences() < old @level().differences { 1 } else { 0 }
  claim @known_differences() == old @known_differences() + bought
  claim @current.tips == old @current.tips + bought
  claim identical(self, Shift {
    ..old self,
    current: Attempt { ..old @current, tips: @current.tips, hunches: @current.hunches },
  })

  // It erases any hunch on that measure, and then the latest if there are too many.
  spec others = (old @current.hunches).filter(hunch => hunch.aspect() != told)
  claim if bought == 0 {
    @current.hunches == old @current.hunches
  } else if others.size > @left_to_spot() {
    @current.hunches == others[..others.size - 1]
  } else {
    @current.hunches == others
  }

  // A hunch can't win a rosette for what a tip has told.
  claim if bought == 1 {
    every hunch in @current.hunches { hunch.aspect() != told }
  }

  // No level has so many tips that the last star could be spent.
  claim never panics

  if not @can_take_tip() { return }
  var kept = @current.hunches.filter(hunch => hunch.aspect() != told)
  kept.truncate(@left_to_spot() - 1)
  @current.tips += 1
  @current.hunches = kept
}

// This takes the place of any hunch on the same measure. `told` has the measures on the cards so
// far, and nothing here knows the rest.
pub fn Shift.write_hunch(edit self, hunch: Hunch, told: [Aspect]) {
  spec before = old @current.hunches
  spec others = before.filter(other => other.aspect() != hunch.aspect())
  spec is_allowed = old @current.verdict is none
    and not told.has(hunch.aspect())
    and others.size < old (@level().differences - @level().told - @current.tips)

  // Writing the same hunch again changes nothing, so it doesn't become the latest.
  claim if is_allowed and not before.has(hunch) {
    @current.hunches == others + [hunch]
  } else {
    @current.hunches == before
  }

  claim identical(self, Shift {
    ..old self,
    current: Attempt { ..old @current, hunches: @current.hunches },
  })

  if told.has(hunch.aspect()) or @current.hunches.has(hunch) { return }
  kept = @current.hunches.filter(other => other.aspect() != hunch.aspect())
  if kept.size < @left_to_spot() { @current.hunches = kept + [hunch] }
}

pub fn Shift.erase_hunch(edit self, aspect: Aspect) {
  claim if old @current.verdict is none {
    @current.hunches == (old @current.hunches).filter(hunch => hunch.aspect() != aspect)
  } else {
    @current.hunches == old @current.hunches
  }

  claim identical(self, Shift {
    ..old self,
    current: Attempt { ..old @current, hunches: @current.hunches },
  })

  if @current.verdict is none { @current.hunches.retain(hunch => hunch.aspect() != aspect) }
}

pub fn Shift.toggle_ruled_out(edit self, name: Text) {
  // The player's marks never affect their score.
  claim identical(self, Shift {
    ..old self,
    current: Attempt { ..old @current, ruled_out: @current.ruled_out },
  })

  if @current.verdict is not none { return }
  if @current.ruled_out.has(name) {
    @current.ruled_out.retain(other => other != name)
  } else {
    @current.ruled_out.push(name)
  }
}

pub fn Shift.tail(edit self, name: Text) {
  // A guest takes a tail only once, and only while one is left and nobody has been accused. One who
  // was wiped from the notebook comes back on the tail that they had.
  spec before = old @current.tails
  spec is_taken = old @current.verdict is none and before.size < 3 and not before.has(name)
  spec is_back =
    old @current.verdict is none and before.has(name) and (old @current.wiped_tails).has(name)
  claim if is_taken {
    @current.tails == before + [name]
  } else if is_back {
    @current.tails == before.filter(other => other != name) + [name]
  } else {
    @current.tails == before
  }

  // Either way they're the notebook's last entry, and nobody else comes back with them.
  claim if is_taken or is_back {
    @current.notebook() == old @current.notebook() + [name]
  } else {
    identical(self, old self)
  }

  // No fourth guest is given up, and none of the three makes way for another.
  claim @current.tails.size <= 3 and every tailed in before { @current.tails.has(tailed) }

  // It costs nothing.
  claim identical(self, Shift {
    ..old self,
    current: Attempt { ..old @current, tails: @current.tails, wiped_tails: @current.wiped_tails },
  })

  if @current.verdict is not none or @current.notebook().has(name) { return }
  others = @current.tails.filter(other => other != name)
  if others.size < tails_per_round {
    @current.tails = others + [name]
    @current.wiped_tails.retain(other => other != name)
    proof keeps_entries(before, old @current.wiped_tails, @current.wiped_tails, name)
  }
}

// Taking back one guest, who wasn't in the notebook, leaves its other entries as they were.
proof fn keeps_entries(tails: [Text], wiped: [Text], still_wiped: [Text], name: Text) {
  require not tails.has(name) or wiped.has(name)
  require every other in tails { other == name or wiped.has(other) == still_wiped.has(other) }
  claim tails.filter(other => other != name).filter(other => not still_wiped.has(other))
    == tails.filter(other => not wiped.has(other))

  if not tails.is_empty() {
    keeps_entries(tails[..tails.size - 1], wiped, still_wiped, name)
  }
}

pub fn Shift.wipe_notes(edit self) {
  claim if old @current.verdict is none {
    @current.ruled_out.is_empty() and @current.hunches.is_empty() and @current.notebook().is_empty()
  } else {
    identical(self, old self)
  }

  // Nothing else changes, so the round, its tips and the earlier results all stay.
  claim identical(self, Shift {
    ..old self,
    current: Attempt {
      ..old @current,
      ruled_out: @current.ruled_out,
      wiped_tails: @current.wiped_tails,
      hunches: @current.hunches,
    },
  })

  // It can't be used to look up a fourth guest, and it neither wins nor loses anything.
  claim @current.tails == old @current.tails
  claim @stars() == old @stars() and @current.stars_at_stake() == old @current.stars_at_stake()

  if @current.verdict is not none { return }
  @current.ruled_out = []
  @current.hunches = []
  @current.wiped_tails = copy @current.tails
}

// A wiped hunch earns no rosette, whatever the verdict.
pub proof fn wiped_hunches_earn_nothing(shift: Shift, verdict: Verdict) {
  claim shift.current.verdict is not none
    or wiped_and_judged(shift, verdict).current.rosettes() == 0
}

spec fn wiped_and_judged(shift: Shift, verdict: Verdict) -> Shift {
  var played = copy shift
  played.wipe_notes()
  played.accuse(verdict)
  played
}

pub fn Shift.accuse(edit self, verdict: Verdict) {
  // There's one accusation to a round.
  claim @current.verdict == some((old @current.verdict) else verdict)
  claim identical(self, Shift {
    ..old self,
    current: Attempt { ..old @current, verdict: @current.verdict },
  })

  if @current.verdict is none { @current.verdict = verdict }
}

pub fn Shift.move_on(edit self) {
  // No round can be skipped.
  claim if old @current.verdict is none { identical(self, old self) }

  // Each round's result is kept, the next starts afresh, and the shift ends after the fifth.
  claim if old @current.verdict is not none and old @earlier.size < 4 {
    @earlier == old @earlier + [old @current]
      and @current == Attempt {
        tips: 0,
        verdict: none,
        ruled_out: [],
        tails: [],
        wiped_tails: [],
        hunches: [],
      }
      and @number == old @number
      and @is_over == old @is_over
      and @serial == old @serial
  }

  claim if old @current.verdict is not none and old @earlier.size == 4 {
    identical(self, Shift { ..old self, is_over: true })
  }

  if @current.verdict is none { return }
  if @earlier.size == rounds_per_shift - 1 {
    @is_over = true
  } else {
    @earlier.push(replace(edit @current, Attempt {}))
  }
}
