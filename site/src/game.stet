// The shift that's being played, and its current round.
import ./rules/shift { Shift }

pub var progress = Shift(1)

// A round takes a moment to deal, so it depends only on these two and not on the whole shift.
pub live shift_number = @progress.number
pub live level = @progress.level()
pub live round = @level.deal(@shift_number).map(dealt => Frozen.of(dealt))
pub live conventions = @level.conventions(@shift_number)

pub fn take_tip() { @progress.take_tip() }
