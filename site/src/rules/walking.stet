// How a guest gets about: the way that they go between chats, and each step along it.
import math { pi, tau }
import random { Rng }
import ./habits { Route }
import ./room
import ./tape { Pose }
import ./vector { Vector, polar }

const buffet_lane = room.buffet_radius + 0.8
const wall_lane = 0.75
const waypoint_gap = 1.0

// A walker starts to go round someone who is this many meters ahead.
const notice_distance = 1.3
const fastest_turn = 0.6

// The waypoints of the stroll that a guest takes before looking for their next chat.
pub fn plan_stroll(edit rng: Rng, route: Route, from: Vector) -> List<Vector> {
  if route == :direct { return [] }

  // Everyone goes clockwise, so that nobody meets head on in a lane.
  length = 6.5 + 3.0 * rng.float()
  var angle = from.angle(), covered = 0.0
  var waypoints: List<Vector> = [lane_point(route, angle)]
  while covered < length {
    previous = lane_point(route, angle)
    angle += waypoint_gap / previous.length()
    waypoints.push(lane_point(route, angle))
    covered += previous.distance_to(lane_point(route, angle))
  }

  waypoints
}

// Where a route's lane is, in this direction from the buffet.
fn lane_point(route: Route, angle: F64) -> Vector {
  if route == :buffet { return polar(angle, buffet_lane) }

  // The lane along the walls is a superellipse, which is a rectangle with round corners.
  across = angle.cos() / (room.half_width - wall_lane)
  down = angle.sin() / (room.half_depth - wall_lane)
  polar(angle, (across.powi(8) + down.powi(8)).pow(-0.125))
}

// One step of `stride` meters toward a goal, which swerves round anyone in the way.
pub fn step_toward(pose: Pose, goal: Vector, stride: F64, crowd: [Pose]) -> Pose {
  remaining = pose.place.distance_to(goal)
  if remaining <= stride {
    return Pose { ..pose, place: goal, walked: pose.walked + remaining }
  }

  // Swerving fades near the goal, or nobody could step into a tight ring.
  ahead = (goal - pose.place) / remaining
  heading =
    (ahead + swerve(pose.place, ahead, crowd) * min(1.0, remaining * remaining / 1.5)).angle()
  Pose {
    place: room.nearest_floor(pose.place + polar(heading, stride)),
    facing: turn_toward(pose.facing, heading),
    walked: pose.walked + stride,
  }
}

fn swerve(place: Vector, ahead: Vector, crowd: [Pose]) -> Vector {
  var push =
    avoid(place / -place.length(), room.distance_to_buffet(place) + room.body_radius, ahead)
  for other in crowd {
    distance = place.distance_to(other.place)

    // The walker is in the crowd too, at no distance.
    if 0.0 < distance < notice_distance {
      push = push + avoid((other.place - place) / distance, distance, ahead)
    }
  }

  push
}

// A push to one side of an obstacle that's ahead, and away from one that's about to be touched.
fn avoid(toward: Vector, distance: F64, ahead: Vector) -> Vector {
  urgency = max(0.0, 1.0 - distance / notice_distance)
  sideways = Vector { x: -toward.y, y: toward.x }
  around = sideways * (3.5 * urgency * max(0.0, toward.dot(ahead))).copysign(sideways.dot(ahead))
  around - toward * (4.0 * urgency * urgency)
}

// Turns the short way round, and no further than a guest can in one frame.
pub fn turn_toward(facing: F64, wanted: F64) -> F64 {
  facing + ((wanted - facing + pi).floor_mod(tau) - pi).clamp(-fastest_turn, fastest_turn)
}
