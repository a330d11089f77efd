// Conversations, and how a guest chooses their next one.
import math { tau }
import random { Rng }
import ./habits { Company, Habits, Spacing }
import ./room
import ./vector { Vector, polar }

// Circles keep this far from the walls and the buffet, which leaves the lanes clear.
const circle_margin = 2.1
const circle_gap = 3.6

// A guest goes at least this far from their last chat for the next.
const shortest_move = 2.5

// A circle is in the style of whoever began it. `turn` is the direction of its first seat.
pub data Circle { center: Vector, turn: F64, company: Company, spacing: Spacing }
pub data Seat { circle: Circle, number: Int }

pub fn Circle.suits(self, habits: Habits) -> Bool {
  @company == habits.company and @spacing == habits.spacing
}

// Guests stand at their own distance, even in somebody else's circle.
pub fn Seat.place_for(self, spacing: Spacing) -> Vector {
  angle = @circle.turn + tau * F64(@number) / F64(@circle.company.seats)
  @circle.center + polar(angle, @circle.company.radius + spacing.step_back)
}

// The free seats of every circle that has someone in it or on the way, but for the one just left.
pub fn vacancies(taken: [Seat], last_chat: Vector) -> List<Seat> {
  var free = List<Seat>()
  for occupied in taken {
    if occupied.circle.center.distance_to(last_chat) < shortest_move { continue }
    for number in 0..occupied.circle.company.seats {
      seat = Seat { circle: occupied.circle, number }
      if not taken.has(seat) and not free.has(seat) { free.push(seat) }
    }
  }

  free
}

// The first seat of a new circle, on clear floor that isn't far from `near`.
pub fn begin_circle(edit rng: Rng, habits: Habits, near: Vector, taken: [Seat]) -> Seat {
  var busy = taken.map(seat => seat.circle.center)
  busy.push(near)

  var center = near, best_score = F64.min_value()
  for _ in 0..40 {
    spot = room.random_place(edit rng, circle_margin)
    score = 20.0 * min(room.elbow_room(spot, busy), circle_gap) - spot.distance_to(near)
    if score > best_score {
      center = spot
      best_score = score
    }
  }

  turn = (near - center).angle()
  Seat {
    circle: Circle { center, turn, company: habits.company, spacing: habits.spacing },
    number: 0,
  }
}

test "a ring of three has a vacancy until it's full, except for someone who has just left it" {
  circle = Circle { center: Vector { x: 6.0 }, turn: 0.0, company: :threes, spacing: :close }
  seats = List.filled_by(3, number => Seat { circle, number })
  expect vacancies([seats[0], seats[2]], Vector {}) == [seats[1]]
  expect vacancies(seats, Vector {}).is_empty()
  expect vacancies([seats[0]], circle.center).is_empty()
}
