const right = Verdict { accused: "Ada", stray: "Ada" }
const wrong = Verdict { accused: "Zev", stray: "Ada" }

expect Level.all.size == rounds_per_shift

test "each tip costs a star, and a wrong guess earns none" {
  var shift = Shift(1)
  for (tips, verdict) in [(1, right), (1, right), (0, wrong), (3, right), (3, right)] {
    expect not shift.is_over
    for _ in 0..tips { shift.take_tip() }
    shift.accuse(verdict)
    shift.move_on()
  }

  // The first round has no tip to give, the fourth has one, and the last has two.
  expect shift.attempts().map(attempt => attempt.stars()) == [3, 2, 0, 2, 1]
  expect shift.is_over and shift.stars() == 8
}

type Move = tip | guess(Bool) | move_on

test "in any order of moves, stars are won only by a right guess, and never lost" (
  moves: List<Move>,
) {
  var shift = Shift(1)
  for move in moves {
    before = shift.stars()
    match move {
      :tip => shift.take_tip()
      :guess(is_right) => shift.accuse(if is_right { right } else { wrong })
      :move_on => shift.move_on()
    }

    expect shift.stars() == before or (move == :guess(true) and shift.stars() > before)
    expect shift.stars() <= 15 and shift.known_differences() <= shift.level().differences
    expect json.try_decode<Shift>(json.encode(shift)) == shift
  }
}
