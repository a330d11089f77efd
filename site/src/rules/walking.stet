// How a guest gets about: the way that they go between chats, and each step along it.
import math { pi, tau }
import random { Rng }
import ./habits { Route }
import ./room
import ./tape { Pose }
import ./vector { Vector, polar }

const buffet_lane = room.buffet_radius + 0.8
const wall_lane = 0.75
const waypoint_gap = 1.0

// A walker starts to go round someone who is this many meters ahead.
const look_ahead = 1.5
const passing_distance = 0.66
const fastest_turn = 0.6

// The waypoints of the stroll that a guest takes before looking for their next chat.
pub fn plan_stroll(edit rng: Rng, route: Route, from: Vector) -> List<Vector> {
  if route == :direct { return [] }

  // Everyone goes clockwise, so that nobody meets head on in a lane.
  length = 6.5 + 3.0 * rng.float()
  var angle = from.angle(), covered = 0.0
  var waypoints: List<Vector> = [lane_point(route, angle)]
  while covered < length {
    previous = lane_point(route, angle)
    angle += waypoint_gap / previous.length()
    waypoints.push(lane_point(route, angle))
    covered += previous.distance_to(lane_point(route, angle))
  }

  waypoints
}

// Where a route's lane is, in this direction from the buffet.
fn lane_point(route: Route, angle: F64) -> Vector {
  if route == :buffet { return polar(angle, buffet_lane) }

  // The lane along the walls is a superellipse, which is a rectangle with round corners.
  across = angle.cos() / (room.half_width - wall_lane)
  down = angle.sin() / (room.half_depth - wall_lane)
  polar(angle, (across.powi(8) + down.powi(8)).pow(-0.125))
}

// One step of `stride` meters toward a goal, which swerves round anyone in the way.
pub fn step_toward(pose: Pose, goal: Vector, stride: F64, crowd: [Pose]) -> Pose {
  remaining = pose.place.distance_to(goal)
  if remaining <= stride {
    return Pose { ..pose, place: goal, walked: pose.walked + remaining }
  }

  obstacles = obstacles_near(pose.place, crowd)
  heading = choose_heading(pose, goal, obstacles)
  step = polar((polar(heading, 1.0) + jostle(obstacles)).angle(), stride)
  Pose {
    place: room.nearest_floor(pose.place + step),
    facing: turn_toward(pose.facing, heading),
    walked: pose.walked + stride,
  }
}

// A disc that a walker's center should stay out of. `offset` is measured from the walker.
type Obstacle { offset: Vector, radius: F64 }

fn obstacles_near(place: Vector, crowd: [Pose]) -> List<Obstacle> {
  var obstacles = List<Obstacle>()
  if room.distance_to_buffet(place) < look_ahead + room.body_radius {
    obstacles.push(Obstacle {
      offset: Vector {} - place,
      radius: room.buffet_radius + room.body_radius,
    })
  }

  // The walker is in the crowd too, at no distance.
  for other in crowd {
    if 0.0 < place.distance_to(other.place) < look_ahead + passing_distance {
      obstacles.push(Obstacle { offset: other.place - place, radius: passing_distance })
    }
  }

  obstacles
}

// Weighs a clear path against a direct one. Changing course has a cost too, which stops a walker
// from dithering between the two ways round a ring.
fn choose_heading(pose: Pose, goal: Vector, obstacles: [Obstacle]) -> F64 {
  direct = (goal - pose.place).angle()
  reach = min(look_ahead, pose.place.distance_to(goal))
  if clear_distance(direct, reach, obstacles) == reach { return direct }

  var best = direct, lowest_cost = F64.max_value()
  for notch in -6..=6 {
    swerve = F64(notch) * 0.3
    heading = direct + swerve
    blocked = 1.0 - clear_distance(heading, reach, obstacles) / reach
    cost = 4.0 * blocked + swerve.abs() + 0.6 * angle_between(pose.facing, heading).abs()
    if cost < lowest_cost {
      best = heading
      lowest_cost = cost
    }
  }

  best
}

// How far a walker could go this way before bumping into something, up to `reach`.
fn clear_distance(heading: F64, reach: F64, obstacles: [Obstacle]) -> F64 {
  direction = polar(heading, 1.0)
  var clear = reach
  for obstacle in obstacles {
    along = obstacle.offset.dot(direction)
    miss_squared = obstacle.offset.dot(obstacle.offset) - along * along
    depth_squared = obstacle.radius * obstacle.radius - miss_squared
    if along > 0.0 and depth_squared > 0.0 { clear = min(clear, along - depth_squared.sqrt()) }
  }

  clear
}

// A push away from whatever the walker is touching. It's weaker than their own step, so that it
// can't pin them in place.
fn jostle(obstacles: [Obstacle]) -> Vector {
  var push = Vector {}
  for obstacle in obstacles {
    overlap = obstacle.radius - obstacle.offset.length()
    if overlap > 0.0 { push = push - polar(obstacle.offset.angle(), 6.0 * overlap) }
  }

  push * (0.9 / max(0.9, push.length()))
}

// The turn from one direction to another, the short way round.
fn angle_between(from: F64, to: F64) -> F64 { (to - from + pi).floor_mod(tau) - pi }

// Turns no further than a guest can in one frame.
pub fn turn_toward(facing: F64, wanted: F64) -> F64 {
  facing + angle_between(facing, wanted).clamp(-fastest_turn, fastest_turn)
}
