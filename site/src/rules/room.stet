// The ballroom's floor plan, in meters. The origin is the middle of the round buffet table.
import random { Rng }
import ./vector { Vector, polar }

pub const half_width = 11.0
pub const half_depth = 7.0
pub const buffet_radius = 1.5
pub const body_radius = 0.35

pub fn distance_to_wall(place: Vector) -> F64 {
  min(half_width - place.x.abs(), half_depth - place.y.abs())
}

pub fn distance_to_buffet(place: Vector) -> F64 { place.length() - buffet_radius }

// The nearest place at which a guest would be clear of the walls and the buffet.
pub fn nearest_floor(place: Vector) -> Vector {
  if distance_to_buffet(place) < body_radius {
    return polar(place.angle(), buffet_radius + body_radius)
  }

  Vector {
    x: place.x.clamp(body_radius - half_width, half_width - body_radius),
    y: place.y.clamp(body_radius - half_depth, half_depth - body_radius),
  }
}

// Any place that's at least `margin` from the walls and the buffet.
pub fn random_place(edit rng: Rng, margin: F64) -> Vector {
  loop {
    place = Vector {
      x: (rng.float() * 2.0 - 1.0) * (half_width - margin),
      y: (rng.float() * 2.0 - 1.0) * (half_depth - margin),
    }

    if distance_to_buffet(place) >= margin { return place }
  }
}

// How far it is from `place` to the nearest of `others`, or the room's width if there are none.
pub fn elbow_room(place: Vector, others: [Vector]) -> F64 {
  var nearest = 2.0 * half_width
  for other in others { nearest = min(nearest, place.distance_to(other)) }
  nearest
}

expect nearest_floor(Vector { x: 5.0, y: -3.0 }) == Vector { x: 5.0, y: -3.0 }

test "nobody can be put in a wall or on the buffet" (x: i8, y: i8) {
  place = nearest_floor(Vector { x: F64(x) / 8.0, y: F64(y) / 8.0 })
  expect min(distance_to_wall(place), distance_to_buffet(place)) > body_radius - 1e-9
}
