// What the briefing tells the player about each crowd.
import ./habits { Aspect, Habits, differences_between }
import ./sides { BySide, Side }

// A crowd's card has a line for each habit that sets it apart. The first `known` of them are told,
// and the rest are none.
pub fn card(crowds: BySide<Habits>, side: Side, known: Int) -> List<Text?> {
  spec differences = differences_between(crowds)
  claim result.size == differences.size
  claim every i, line in result {
    if i < known { line == some(crowds.of(side).words(differences[i])) } else { line is none }
  }

  // Nothing that the player is told about one crowd describes the other.
  claim every i, line in result { line != some(crowds.of(side.other()).words(differences[i])) }

  aspects = differences_between(crowds)
  List.filled_by(aspects.size, i => if i < known {
    some(crowds.of(side).words(aspects[i]))
  } else {
    none
  })
}

// The measures of the lines that have been told.
pub fn told_aspects(crowds: BySide<Habits>, known: Int) -> List<Aspect> {
  aspects = differences_between(crowds)
  aspects[..min(known, aspects.size)]
}
