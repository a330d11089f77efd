import random

expect turn_toward(3.0, -3.0).is_near(tau - 3.0, 1e-9)
expect turn_toward(0.0, -2.0) == -fastest_turn

test "a stroll keeps to its lane" (seed: u32) {
  var rng = random.new(seed)
  from = room.random_place(edit rng, 1.0)
  expect plan_stroll(edit rng, :direct, from).is_empty()

  lap = plan_stroll(edit rng, :buffet, from)
  expect lap.size > 4 and lap.all(place => 0.5 < room.distance_to_buffet(place) < 1.0)

  prowl = plan_stroll(edit rng, :walls, from)
  expect prowl.size > 4 and prowl.all(place => 0.5 < room.distance_to_wall(place) < 1.5)
}

test "a walker goes round the buffet and a bystander, and arrives" {
  bystander = Pose { place: Vector { x: 4.0 } }
  goal = Vector { x: 7.0 }
  var pose = Pose { place: Vector { x: each(-5.0, 2.0) } }
  for _ in 0..120 {
    pose = step_toward(pose, goal, 0.15, [pose, bystander])
    expect pose.place.distance_to(bystander.place) > 0.6
    expect room.distance_to_buffet(pose.place) > 0.3
  }

  expect pose.place == goal
}
