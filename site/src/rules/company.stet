// Whether a crowd keeps the company that its card says.
import ./fairness
import ./guests { Guest }
import ./habits { Company, Habits }
import ./measures { partners }
import ./sides { BySide, Side }
import ./tape { Tape }

// Frames spent talking in each size of chat. Time spent alone isn't counted.
type Talk { twos: Int = 0, threes: Int = 0, larger: Int = 0 }

// A tie is no kind of company.
fn Talk.commonest(self) -> Company? {
  if @twos > max(@threes, @larger) { return :pairs }
  if @threes > max(@twos, @larger) { return :threes }
  if @larger > max(@twos, @threes) { return :huddles }
  none
}

// The cards name the crowds' company only if it differs.
pub fn are_cards_true(tape: Tape, invited: [Guest], stray: Int, crowds: BySide<Habits>) -> Bool {
  crowds.gold.company == crowds.blue.company
    or Side.all.all(
      side => crowd_talk(tape, invited, stray, side).commonest() == crowds.of(side).company
    )
}

fn crowd_talk(tape: Tape, invited: [Guest], stray: Int, side: Side) -> Talk {
  claim result.twos == fairness.crowd_talk(tape, invited, stray, side, 2)
  claim result.threes == fairness.crowd_talk(tape, invited, stray, side, 3)
  claim result.larger == fairness.crowd_talk(tape, invited, stray, side, 4)

  var total = Talk {}
  for i, guest in invited {
    if i == stray or guest.badge != side { continue }
    talk = guest_talk(tape, i)
    total.twos += talk.twos
    total.threes += talk.threes
    total.larger += talk.larger
  }

  total
}

fn guest_talk(tape: Tape, guest: Int) -> Talk {
  claim result.twos == fairness.guest_talk(tape, guest, 2)
  claim result.threes == fairness.guest_talk(tape, guest, 3)
  claim result.larger == fairness.guest_talk(tape, guest, 4)

  sizes = List.filled_by(tape.frames.size, frame => 1 + partners(tape, guest, frame).size)
  Talk {
    twos: sizes.count(size => size == 2),
    threes: sizes.count(size => size == 3),
    larger: sizes.count(size => size >= 4),
  }
}
