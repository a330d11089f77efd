// Every move that changes a shift, in the order in which a round is played.
part of shift

pub fn Shift.toggle_ruled_out(edit self, name: Text) {
  // The player's marks never affect their score.
  claim identical(self, Shift {
    ..old self,
    current: Attempt { ..old @current, ruled_out: @current.ruled_out },
  })

  if @current.verdict is not none { return }
  if @current.ruled_out.has(name) {
    @current.ruled_out.retain(other => other != name)
  } else {
    @current.ruled_out.push(name)
  }
}

pub fn Shift.tail(edit self, name: Text) {
  // A guest takes a tail only once, and only while one is left and nobody has been accused. One who
  // was wiped from the notebook comes back on the tail that they had.
  spec before = old @current.tails
  spec is_taken = old @current.verdict is none and before.size < 3 and not before.has(name)
  spec is_back =
    old @current.verdict is none and before.has(name) and (old @current.wiped_tails).has(name)
  claim if is_taken {
    @current.tails == before + [name]
  } else if is_back {
    @current.tails == before.filter(other => other != name) + [name]
  } else {
    @current.tails == before
  }

  // Either way they're the notebook's last entry, and nobody else comes back with them.
  claim if is_taken or is_back {
    @current.notebook() == old @current.notebook() + [name]
  } else {
    identical(self, old self)
  }

  // No guest who has been given up makes way for another.
  claim every tailed in before { @current.tails.has(tailed) }

  // It costs nothing.
  claim identical(self, Shift {
    ..old self,
    current: Attempt { ..old @current, tails: @current.tails, wiped_tails: @current.wiped_tails },
  })

  if @current.verdict is not none or @current.notebook().has(name) { return }
  others = @current.tails.filter(other => other != name)
  if others.size < tails_per_round {
    @current.tails = others + [name]
    @current.wiped_tails.retain(other => other != name)
    proof keeps_entries(before, old @current.wiped_tails, @current.wiped_tails, name)
  }
}

// `told` is the measure that the tip tells.
pub fn Shift.take_tip(edit self, told: Aspect) {
  // Stars that have been won can't be spent.
  claim if old @current.verdict is not none { identical(self, old self) }

  // A tip tells one more habit if any is left, and a star is charged just when it does.
  spec bought = if old @known_differences() < old @level().differences { 1 } else { 0 }
  claim @known_differences() == old @known_differences() + bought
  claim @current.tips == old @current.tips + bought
  claim identical(self, Shift {
    ..old self,
    current: Attempt { ..old @current, tips: @current.tips, hunches: @current.hunches },
  })

  // It erases any hunch on that measure, and then the latest if there are too many.
  spec others = (old @current.hunches).filter(hunch => hunch.aspect() != told)
  claim if bought == 0 {
    @current.hunches == old @current.hunches
  } else if others.size > @left_to_spot() {
    @current.hunches == others[..others.size - 1]
  } else {
    @current.hunches == others
  }

  // A hunch can't win a rosette for what a tip has told.
  claim if bought == 1 {
    every hunch in @current.hunches { hunch.aspect() != told }
  }

  // No level has so many tips that the last star could be spent.
  claim never panics

  if not @can_take_tip() { return }
  var kept = @current.hunches.filter(hunch => hunch.aspect() != told)
  kept.truncate(@left_to_spot() - 1)
  @current.tips += 1
  @current.hunches = kept
}

// This takes the place of any hunch on the same measure. `told` has the measures on the cards so
// far, and nothing here knows the rest.
pub fn Shift.write_hunch(edit self, hunch: Hunch, told: [Aspect]) {
  spec before = old @current.hunches
  spec others = before.filter(other => other.aspect() != hunch.aspect())
  spec is_allowed = old @current.verdict is none
    and not told.has(hunch.aspect())
    and others.size < old (@level().differences - @level().told - @current.tips)

  // Writing the same hunch again changes nothing, so it doesn't become the latest.
  claim if is_allowed and not before.has(hunch) {
    @current.hunches == others + [hunch]
  } else {
    @current.hunches == before
  }

  claim identical(self, Shift {
    ..old self,
    current: Attempt { ..old @current, hunches: @current.hunches },
  })

  if told.has(hunch.aspect()) or @current.hunches.has(hunch) { return }
  kept = @current.hunches.filter(other => other.aspect() != hunch.aspect())
  if kept.size < @left_to_spot() { @current.hunches = kept + [hunch] }
}

pub fn Shift.erase_hunch(edit self, aspect: Aspect) {
  claim if old @current.verdict is none {
    @current.hunches == (old @current.hunches).filter(hunch => hunch.aspect() != aspect)
  } else {
    @current.hunches == old @current.hunches
  }

  claim identical(self, Shift {
    ..old self,
    current: Attempt { ..old @current, hunches: @current.hunches },
  })

  if @current.verdict is none { @current.hunches.retain(hunch => hunch.aspect() != aspect) }
}

pub fn Shift.wipe_notes(edit self) {
  claim if old @current.verdict is none {
    @current.ruled_out.is_empty() and @current.hunches.is_empty() and @current.notebook().is_empty()
  } else {
    identical(self, old self)
  }

  // Nothing else changes, so the round, its tips and the earlier results all stay. So do its tails,
  // and a clean sheet can't be used to look up a fourth guest.
  claim identical(self, Shift {
    ..old self,
    current: Attempt {
      ..old @current,
      ruled_out: @current.ruled_out,
      wiped_tails: @current.wiped_tails,
      hunches: @current.hunches,
    },
  })

  // It neither wins nor loses anything.
  claim @stars() == old @stars() and @current.stars_at_stake() == old @current.stars_at_stake()

  if @current.verdict is not none { return }
  @current.ruled_out = []
  @current.hunches = []
  @current.wiped_tails = copy @current.tails
}

pub fn Shift.accuse(edit self, verdict: Verdict) {
  // There's one accusation to a round.
  claim @current.verdict == some((old @current.verdict) else verdict)
  claim identical(self, Shift {
    ..old self,
    current: Attempt { ..old @current, verdict: @current.verdict },
  })

  if @current.verdict is none { @current.verdict = verdict }
}

pub fn Shift.move_on(edit self) {
  // No round can be skipped.
  claim if old @current.verdict is none { identical(self, old self) }

  // Each round's result is kept, the next starts afresh, and the shift ends after the fifth.
  claim if old @current.verdict is not none and old @earlier.size < 4 {
    @earlier == old @earlier + [old @current]
      and @current == Attempt {
        tips: 0,
        verdict: none,
        ruled_out: [],
        tails: [],
        wiped_tails: [],
        hunches: [],
      }
      and @number == old @number
      and @is_over == old @is_over
      and @serial == old @serial
  }

  claim if old @current.verdict is not none and old @earlier.size == 4 {
    identical(self, Shift { ..old self, is_over: true })
  }

  if @current.verdict is none { return }
  if @earlier.size == rounds_per_shift - 1 {
    @is_over = true
  } else {
    @earlier.push(replace(edit @current, Attempt {}))
  }
}

pub fn Shift.replace_with(edit self, number: ShiftNumber) {
  claim @number == number and @is_untouched()
  claim @serial > old @serial

  self = Shift(number, serial: @serial + 1)
}
