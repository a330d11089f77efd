// The shift that's being played, and its current round, which is dealt from the shift's number.
import ./patience { Patience }
import ./rules/cards
import ./rules/habits { Aspect }
import ./saving

pub live progress = saving.current.shift
pub live best_stars = saving.current.best_stars
pub live serial = @progress.serial
pub live verdict = @progress.current.verdict

// A round takes a moment to deal, so it depends only on these two and not on the whole shift.
pub live shift_number = @progress.number
pub live level = @progress.level()

pub live round = @level.deal(@shift_number, most_tries: Patience.most_tries(@shift_number))
  .map(dealt => Frozen.of(dealt))

pub live conventions = @level.conventions(@shift_number)

pub live told = if @round is some(dealt) {
  cards.told_aspects(dealt.crowds, @progress.known_differences())
} else {
  List<Aspect>()
}
