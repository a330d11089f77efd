// The shift that's being played, and its current round.
import ./rules/shift { Shift, Verdict }

pub var progress = Shift(1)

// A round takes a moment to deal, so it depends only on these two and not on the whole shift.
pub live shift_number = @progress.number
pub live level = @progress.level()
pub live round = @level.deal(@shift_number).map(dealt => Frozen.of(dealt))
pub live conventions = @level.conventions(@shift_number)
pub live verdict = @progress.current.verdict

pub fn take_tip() { @progress.take_tip() }
pub fn move_on() { @progress.move_on() }

pub fn accuse(guest: Int) {
  dealt = @round else return
  @progress.accuse(Verdict {
    accused: dealt.guests[guest].name,
    stray: dealt.guests[dealt.stray].name,
  })
}
