// The shift that's being played, and its current round, which is dealt from the shift's number.
import ./patience { Patience }
import ./rules/cards
import ./rules/habits { Aspect }
import ./saving

pub live progress = saving.current.shift
pub live best_stars = saving.current.best_stars
pub live verdict = @progress.current.verdict

// A round takes a moment to deal, so it depends only on these two and not on the whole shift.
pub live shift_number = @progress.number
pub live level = @progress.level()

// A task restarts on one of these to begin each round afresh. They differ only when a replay takes
// the place of the very round that's shown, which is the same round but another attempt at it.
pub live which_round = (@shift_number, @level)
pub live which_attempt = (@which_round, @progress.serial)

pub live round = @level.deal(@shift_number, most_tries: Patience.most_tries(@shift_number))
  .map(dealt => Frozen.of(dealt))

pub live conventions = @level.conventions(@shift_number)

pub live told = if @round is some(dealt) {
  cards.told_aspects(dealt.crowds, @progress.known_differences())
} else {
  List<Aspect>()
}
