import math { pi, tau }
import random
import ./tape { Pose }
import ./vector { Vector, polar }

// Guests 0 to 4 wear gold, and the rest blue.
const half = 5

fn party() -> List<Guest> {
  var rng = random.new(1)
  drawn = guests.invite(edit rng, 2 * half)
  List.filled_by(drawn.size, i => Guest { ..drawn[i], badge: if i < half { :gold } else { :blue } })
}

// These guests stand in a ring, and the rest stand far from anyone.
fn frame_with(ring: [Int]) -> List<Pose> {
  List.filled_by(2 * half, guest => {
    seat = ring.find(guest) else return Pose { place: Vector { x: 10.0 * F64(guest + 1) } }
    angle = tau * F64(seat) / F64(ring.size)
    Pose { place: polar(angle, 0.7), facing: angle + pi }
  })
}

// Each ring lasts for so many seconds.
fn tape_of(chats: [(List<Int>, Int)]) -> Tape {
  var frames: List<List<Pose>> = [frame_with([])]
  for (ring, seconds) in chats { frames.grow_by(10 * seconds, frame_with(ring)) }
  Tape { frames }
}

fn cards(gold: Company, blue: Company) -> BySide<Habits> {
  usual = Habits { spacing: :close, pauses: :middling, company: gold, route: :direct, pace: :slow }
  BySide { gold: usual, blue: Habits { ..usual, company: blue, pace: :brisk } }
}

test "101 s in threes beats 100 s in twos however long is spent alone, but a tie fails" {
  (in_threes, passes) = each((101, true), (100, false))

  // Guest 0 is the only one of the gold crowd who talks. The blue crowd is mostly in big circles.
  tape = tape_of([([0, 5], 100), ([0, 5, 6], in_threes), ([0, 5, 6, 7], 30), ([5, 6, 7, 8], 200)])
  expect crowd_talk(tape, party(), 4, :gold)
    == Talk { twos: 1000, threes: 10 * in_threes, larger: 300 }
  expect are_cards_true(tape, party(), 4, cards(:threes, :huddles)) == passes
}

test "a crowd's time is added up over its guests, and the stray counts toward neither crowd" {
  tape = tape_of([([0, 1, 2], 2), ([3, 4], 5), ([5, 6, 7, 8], 1), ([5, 6, 7, 8, 9], 1)])
  expect crowd_talk(tape, party(), 4, :gold) == Talk { twos: 50, threes: 60 }
  expect crowd_talk(tape, party(), 4, :blue) == Talk { larger: 90 }
  expect are_cards_true(tape, party(), 4, cards(:threes, :huddles))
  expect not are_cards_true(tape, party(), 9, cards(:threes, :huddles))
}

test "both cards have to be true, unless company isn't on them" {
  tape = tape_of([([0, 1], 1), ([5, 6, 7], 1)])
  (gold, blue) = (each(Company.all), each(Company.all))
  expect are_cards_true(tape, party(), 4, cards(gold, blue))
    == (gold == blue or (gold == :pairs and blue == :threes))
}
