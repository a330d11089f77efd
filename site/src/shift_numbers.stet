// Where a new shift's number comes from.
import router
import ./rules/levels { ShiftNumber, last_shift_number }

pub fn at_random() -> ShiftNumber { 1 + Random.below(last_shift_number) }

pub fn in_address() -> ShiftNumber? { ShiftNumber.of(try router.query("shift")?.to_int()) }
