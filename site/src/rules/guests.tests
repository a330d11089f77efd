import random

test "the badges are split evenly, and no two guests share a name or a place" (
  seed: u32,
  headcount: Headcount,
) {
  var rng = random.new(seed)
  guests = invite(edit rng, headcount)
  expect guests.size == headcount
  expect guests.count(guest => guest.badge == :blue) == headcount / 2
  for i, guest in guests {
    expect room.nearest_floor(guest.start) == guest.start
    for earlier in guests[..i] {
      expect earlier.name < guest.name
      expect earlier.start.distance_to(guest.start) > 2.0 * room.body_radius
    }
  }
}
