const pairs = Hunch { gold: :company(:pairs), blue: :company(:huddles) }
const threes = Hunch { gold: :company(:threes), blue: :company(:huddles) }
const ambling = Hunch { gold: :pace(:slow), blue: :pace(:brisk) }
const prowling = Hunch { gold: :route(:walls), blue: :route(:direct) }

const right = Verdict { accused: "Ada", stray: "Ada", answers: [pairs, ambling] }
const wrong = Verdict { accused: "Zev", stray: "Ada" }

expect Level.all.size == rounds_per_shift and rosettes_per_shift == 7

test "each tip costs a star, and a wrong guess earns none" {
  var shift = Shift(1)
  for (tips, verdict) in [(1, right), (1, right), (0, wrong), (3, right), (3, right)] {
    expect not shift.is_over
    for _ in 0..tips { shift.take_tip(:pace) }
    shift.accuse(verdict)
    shift.move_on()
  }

  // The first round has no tip to give, the fourth has one, and the last has two.
  expect shift.attempts().map(attempt => attempt.stars()) == [3, 2, 0, 2, 1]
  expect shift.is_over and shift.stars() == 8
}

fn luncheon_with(written: [Hunch]) -> Shift {
  var shift = Shift(1)
  shift.accuse(wrong)
  shift.move_on()
  for hunch in written { shift.write_hunch(hunch, [:spacing, :pauses]) }
  shift
}

test "there's a hunch for each habit left to spot, one to a measure, and none on what's told" {
  told = Hunch { gold: :spacing(:close), blue: :spacing(:distant) }
  expect luncheon_with([told, pairs, threes, ambling, prowling]).current.hunches
    == [threes, ambling]
}

test "a tip erases the hunch on its measure, or else the one last written or changed" {
  (written, told, left) = each<(List<Hunch>, Aspect, List<Hunch>)>(
    ([pairs, ambling], :company, [ambling]),
    ([pairs, ambling], :route, [pairs]),
    ([pairs, ambling, threes], :route, [ambling]),
    ([pairs, ambling, pairs], :route, [pairs]),
    ([ambling], :route, [ambling]),
  )
  var shift = luncheon_with(written)
  shift.take_tip(told)
  expect shift.current.hunches == left
}

test "hunches are marked at the accusation, and can't be changed after it" {
  var shift = luncheon_with([threes, ambling])
  expect shift.rosettes() == 0
  shift.accuse(Verdict { ..right, accused: "Zev" })
  shift.write_hunch(pairs, [])
  shift.erase_hunch(:pace)
  shift.move_on()
  expect shift.rosettes() == 1 and shift.stars() == 0
}

test "a clean sheet empties the notebook, and its three guests are still the only ones to be had" {
  var shift = Shift(1)
  for name in ["Ada", "Bea", "Cleo"] { shift.tail(name) }
  shift.wipe_notes()
  expect not shift.current.has_notes() and shift.current.tails_left() == 0
  for name in ["Dot", "Cleo", "Ada", "Cleo", "Dot"] { shift.tail(name) }
  expect shift.current.notebook() == ["Cleo", "Ada"]
}

test "a wiped hunch earns no rosette, and a clean sheet after the accusation takes none away" {
  var shift = luncheon_with([pairs])
  shift.wipe_notes()
  shift.write_hunch(ambling, [])
  shift.accuse(right)
  shift.wipe_notes()
  expect shift.current.hunches == [ambling] and shift.rosettes() == 1
}

// The model keeps the guests who have ever been seen apart from those who are listed now.
test "tails and clean sheets match a plain model, in any order" (moves: List<u8?>) {
  var shift = Shift(1), seen = Set<Text>(), listed = List<Text>()
  for move in moves {
    if move is some(guest) {
      name = "Guest {guest % 5}"
      shift.tail(name)
      if seen.size < 3 { seen.add(name) }
      if seen.has(name) and not listed.has(name) { listed.push(name) }
    } else {
      shift.wipe_notes()
      listed.clear()
    }

    expect shift.current.notebook() == listed and shift.current.tails_left() == 3 - seen.size
  }
}

type Move = tip(Aspect) | guess(Bool) | move_on | tail(u8) | write(u8) | erase(Aspect) | wipe

test "in any order of moves, stars are won only by a right guess, and never lost" (
  moves: List<Move>,
) {
  var shift = Shift(1)
  for move in moves {
    before = shift.stars()
    match move {
      :tip(told) => shift.take_tip(told)
      :tail(guest) => shift.tail("Guest {guest % 5}")
      :write(i) => shift.write_hunch([pairs, threes, ambling, prowling][i % 4], [])
      :erase(aspect) => shift.erase_hunch(aspect)
      :wipe => shift.wipe_notes()
      :guess(is_right) => shift.accuse(if is_right { right } else { wrong })
      :move_on => shift.move_on()
    }

    expect shift.stars() == before or (move == :guess(true) and shift.stars() > before)
    expect shift.stars() <= 15 and shift.known_differences() <= shift.level().differences
    expect shift.rosettes() <= 7 and shift.current.tails.size <= 3
    expect json.try_decode<Shift>(json.encode(shift)) == shift
  }
}
