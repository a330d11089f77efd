// A friend's link, which has a shift's number in it, and asks before it replaces the player's own.
import router
import widgets/dialog
import ./rules/levels { ShiftNumber }
import ./rules/shift { Shift }
import ./saving
import ./shift_numbers

task follow_link {
  number = shift_numbers.in_address() else return

  // Another tab may replace the shift while the question is open, and then it's asked afresh.
  var agreed: Shift? = none
  while not saving.change(it => it.follow_link(number, agreed)) {
    agreed = copy saving.current.shift
    if not await may_leave_shift(number) { break }
  }

  // The number is taken out of the address, so that a reload doesn't follow it again.
  router.replace("/")
}

fn may_leave_shift(number: ShiftNumber) -> Bool {
  detail = if saving.current.shift.has_all_verdicts() {
    "This shift’s stars have been counted toward your best score. You’ll only miss its report."
  } else {
    "You’ll lose the shift that you’re in the middle of."
  }

  await dialog.confirm(
    "Start shift {number}?",
    detail: detail,
    accept: "Start it",
    decline: "Keep mine",
  )
}
