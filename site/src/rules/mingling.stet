// The simulation. It's given only poses and habits, so no badge or coat can affect how anyone
// moves.
import random { Rng }
import ./circles { Seat }
import ./habits { Habits }
import ./tape { Pose, Tape, last_frame, seconds_per_frame }
import ./vector { Vector }
import ./walking

// After a chat in their own style, this is how often a guest will take any seat that's free. It
// mixes the crowds, so that one glance at who is with whom doesn't solve a round.
const mixing_chance = 0.45

// A guest will walk this many meters further to a circle for each person who is already in it.
const detour_per_guest = 3.0
const widest_circle = 1.3

// A stroller heads for the next waypoint once they're within this many meters of the last.
const waypoint_reach = 0.9

type Activity = strolling(List<Vector>) | joining(Seat) | chatting(Seat, seconds_left: F64)

type Mingler {
  habits: Habits,
  pose: Pose,
  activity: Activity,
  last_chat: Vector = Vector {},
  was_visiting: Bool = false,
}

pub fn mingle(starts: [Pose], habits: [Habits], seed: Int) -> Tape {
  // The tape opens on the starting poses, whatever the habits are.
  claim result.frames.size == last_frame + 1 and identical(result.frames[0][..], starts)

  var rng = random.new(seed)
  var minglers = List<Mingler>()
  for i, pose in starts { minglers.push(arrive(edit rng, pose, habits[i])) }

  var frames: List<List<Pose>> = [starts]
  for frame in 0..last_frame {
    advance(edit rng, edit minglers, frames[frame])
    frames.push(minglers.map(mingler => mingler.pose))
  }

  Tape { frames }
}

// Some guests begin with a stroll, so that the room doesn't all stop and start together.
fn arrive(edit rng: Rng, pose: Pose, habits: Habits) -> Mingler {
  stroll = if rng.chance(0.4) {
    walking.plan_stroll(edit rng, habits.route, pose.place)
  } else {
    List<Vector>()
  }

  Mingler { habits, pose, activity: :strolling(stroll) }
}

fn advance(edit rng: Rng, edit minglers: [Mingler], crowd: [Pose]) {
  for i in 0..minglers.size {
    if minglers[i].activity is :strolling([]) {
      taken = minglers.filter_map(other => other.seat())
      minglers[i].choose_seat(edit rng, taken)
    }

    minglers[i].act(edit rng, crowd)
  }
}

fn Mingler.seat(self) -> Seat? {
  match @activity {
    :strolling(_) => none
    :joining(seat) | :chatting(seat, _) => seat
  }
}

fn Mingler.choose_seat(edit self, edit rng: Rng, taken: [Seat]) {
  is_mixing = not @was_visiting and rng.chance(mixing_chance)
  choices =
    circles.vacancies(taken, @last_chat).filter(seat => is_mixing or seat.circle.suits(@habits))
  best = choices.min_by(
    seat => seat.circle.center.distance_to(@pose.place)
      - detour_per_guest * F64(taken.count(other => other.circle == seat.circle))
  )
  chosen = best else circles.begin_circle(edit rng, @habits, @pose.place, taken)
  @was_visiting = not chosen.circle.suits(@habits)
  @last_chat = chosen.circle.center
  @activity = :joining(chosen)
}

fn Mingler.act(edit self, edit rng: Rng, crowd: [Pose]) {
  match copy @activity {
    :strolling(waypoints) => @stroll(waypoints, crowd)
    :joining(seat) => @join(edit rng, seat, crowd)
    :chatting(seat, seconds_left) => @chat(edit rng, seat, seconds_left, crowd)
  }
}

fn Mingler.walk_toward(edit self, goal: Vector, crowd: [Pose]) {
  @pose = walking.step_toward(@pose, goal, @habits.pace.speed * seconds_per_frame, crowd)
}

fn Mingler.stroll(edit self, waypoints: [Vector], crowd: [Pose]) {
  @walk_toward(waypoints[0], crowd)
  if @pose.place.distance_to(waypoints[0]) < waypoint_reach {
    @activity = :strolling(waypoints[1..])
  }
}

fn Mingler.join(edit self, edit rng: Rng, seat: Seat, crowd: [Pose]) {
  place = seat.place_for(@habits.spacing)
  @walk_toward(place, crowd)
  if @pose.place == place {
    @activity = :chatting(seat, @habits.pauses.seconds * (0.8 + 0.4 * rng.float()))
  }
}

fn Mingler.chat(edit self, edit rng: Rng, seat: Seat, seconds_left: F64, crowd: [Pose]) {
  if seconds_left <= 0.0 {
    @activity = :strolling(walking.plan_stroll(edit rng, @habits.route, @pose.place))
    return
  }

  // Guests linger while their circle is short, to give it time to fill.
  center = seat.circle.center
  is_full = crowd.count(other => other.place.distance_to(center) < widest_circle)
    >= seat.circle.company.seats
  @activity = :chatting(seat, seconds_left - seconds_per_frame * (if is_full { 1.0 } else { 0.6 }))
  @pose.facing = walking.turn_toward(@pose.facing, (center - @pose.place).angle())
}
