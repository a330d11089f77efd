// A step of the proof about tails, and a rule that spans two moves.
part of shift

// Taking back one guest, who wasn't in the notebook, leaves its other entries as they were.
proof fn keeps_entries(tails: [Text], wiped: [Text], still_wiped: [Text], name: Text) {
  require not tails.has(name) or wiped.has(name)
  require every other in tails { other == name or wiped.has(other) == still_wiped.has(other) }
  claim tails.filter(other => other != name).filter(other => not still_wiped.has(other))
    == tails.filter(other => not wiped.has(other))

  if not tails.is_empty() {
    keeps_entries(tails[..tails.size - 1], wiped, still_wiped, name)
  }
}

// A wiped hunch earns no rosette, whatever the verdict.
pub proof fn wiped_hunches_earn_nothing(shift: Shift, verdict: Verdict) {
  claim shift.current.verdict is not none
    or wiped_and_judged(shift, verdict).current.rosettes() == 0
}

spec fn wiped_and_judged(shift: Shift, verdict: Verdict) -> Shift {
  var played = copy shift
  played.wipe_notes()
  played.accuse(verdict)
  played
}
