// The simulation. It's given only poses and habits, so no badge or coat can affect how anyone
// moves.
import random { Rng }
import ./circles { Circle, Seat }
import ./habits { Habits }
import ./tape { Pose, Tape, last_frame, seconds_per_frame }
import ./vector { Vector }
import ./walking

// After a chat in their own style, this is how often a guest will take any seat that's free. It
// mixes the crowds, so that one glance at who is with whom doesn't solve a round.
const mixing_chance = 0.6

// A guest will walk this many meters further to a circle for each person who is already in it.
const detour_per_guest = 3.0

// A chat begins when its circle is full, so that most of it is spent in that company. But a guest
// who has waited this many seconds makes do with whoever has come.
const longest_wait = 10.0

// A stroller heads for the next waypoint once they're within this many meters of the last.
const waypoint_reach = 0.9

type Activity =
  | strolling(List<Vector>)
  | joining(Seat)
  | waiting(Seat, seconds_left: F64)
  | chatting(Seat, seconds_left: F64)

type Mingler {
  habits: Habits,
  pose: Pose,
  activity: Activity,
  last_chat: Vector = Vector {},
  was_visiting: Bool = false,
}

pub fn mingle(starts: [Pose], habits: [Habits], seed: Int) -> Tape {
  // The tape opens on the starting poses, whatever the habits are.
  claim result.frames.size == last_frame + 1 and identical(result.frames[0][..], starts)

  var rng = random.new(seed)
  var minglers = List<Mingler>()
  for i, pose in starts { minglers.push(arrive(edit rng, pose, habits[i])) }

  var frames: List<List<Pose>> = [starts]
  for frame in 0..last_frame {
    advance(edit rng, edit minglers, frames[frame])
    frames.push(minglers.map(mingler => mingler.pose))
  }

  Tape { frames }
}

// Some guests begin with a stroll, so that the room doesn't all stop and start together.
fn arrive(edit rng: Rng, pose: Pose, habits: Habits) -> Mingler {
  stroll = if rng.chance(0.4) {
    walking.plan_stroll(edit rng, habits.route, pose.place)
  } else {
    List<Vector>()
  }

  Mingler { habits, pose, activity: :strolling(stroll) }
}

fn advance(edit rng: Rng, edit minglers: [Mingler], crowd: [Pose]) {
  for i in 0..minglers.size {
    if minglers[i].activity is :strolling([]) {
      taken = minglers.filter_map(other => other.seat())
      under_way = minglers.filter_map(other => other.chat_under_way())
      minglers[i].choose_seat(edit rng, taken, under_way)
    }

    if minglers[i].activity is :waiting(seat, seconds_left)
        and (seconds_left <= 0.0 or is_full(seat.circle, minglers)) {
      minglers[i].begin_chat(edit rng, seat)
    }

    minglers[i].act(edit rng, crowd)
  }
}

fn is_full(circle: Circle, minglers: [Mingler]) -> Bool {
  minglers.count(other => other.stands_in(circle)) == circle.company.seats
}

fn Mingler.stands_in(self, circle: Circle) -> Bool {
  match @activity {
    :strolling(_) | :joining(_) => false
    :waiting(seat, _) | :chatting(seat, _) => seat.circle == circle
  }
}

fn Mingler.chat_under_way(self) -> Circle? {
  if @activity is :chatting(seat, _) { seat.circle } else { none }
}

fn Mingler.seat(self) -> Seat? {
  match @activity {
    :strolling(_) => none
    :joining(seat) | :waiting(seat, _) | :chatting(seat, _) => seat
  }
}

// Nobody sets out for a chat that's under way, since they'd arrive as it broke up.
fn Mingler.choose_seat(edit self, edit rng: Rng, taken: [Seat], under_way: [Circle]) {
  is_mixing = not @was_visiting and rng.chance(mixing_chance)
  choices = circles.vacancies(taken, @last_chat)
    .filter(seat => not under_way.has(seat.circle) and (is_mixing or seat.circle.suits(@habits)))
  best = choices.min_by(
    seat => seat.circle.center.distance_to(@pose.place)
      - detour_per_guest * F64(taken.count(other => other.circle == seat.circle))
  )
  chosen = best else circles.begin_circle(edit rng, @habits, @pose.place, taken)
  @was_visiting = not chosen.circle.suits(@habits)
  @last_chat = chosen.circle.center
  @activity = :joining(chosen)
}

fn Mingler.act(edit self, edit rng: Rng, crowd: [Pose]) {
  match copy @activity {
    :strolling(waypoints) => @stroll(waypoints, crowd)
    :joining(seat) => @join(seat, crowd)
    :waiting(seat, seconds_left) => @wait(seat, seconds_left)
    :chatting(seat, seconds_left) => @chat(edit rng, seat, seconds_left)
  }
}

fn Mingler.walk_toward(edit self, goal: Vector, crowd: [Pose]) {
  @pose = walking.step_toward(@pose, goal, @habits.pace.speed * seconds_per_frame, crowd)
}

fn Mingler.stroll(edit self, waypoints: [Vector], crowd: [Pose]) {
  @walk_toward(waypoints[0], crowd)
  if @pose.place.distance_to(waypoints[0]) < waypoint_reach {
    @activity = :strolling(waypoints[1..])
  }
}

fn Mingler.join(edit self, seat: Seat, crowd: [Pose]) {
  place = seat.place_for(@habits.spacing)
  @walk_toward(place, crowd)
  if @pose.place == place { @activity = :waiting(seat, longest_wait) }
}

fn Mingler.wait(edit self, seat: Seat, seconds_left: F64) {
  @activity = :waiting(seat, seconds_left - seconds_per_frame)
  @face(seat.circle)
}

fn Mingler.begin_chat(edit self, edit rng: Rng, seat: Seat) {
  @activity = :chatting(seat, @habits.pauses.seconds * (0.8 + 0.4 * rng.float()))
}

fn Mingler.chat(edit self, edit rng: Rng, seat: Seat, seconds_left: F64) {
  if seconds_left <= 0.0 {
    @activity = :strolling(walking.plan_stroll(edit rng, @habits.route, @pose.place))
    return
  }

  @activity = :chatting(seat, seconds_left - seconds_per_frame)
  @face(seat.circle)
}

fn Mingler.face(edit self, circle: Circle) {
  @pose.facing = walking.turn_toward(@pose.facing, (circle.center - @pose.place).angle())
}
