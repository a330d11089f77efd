import ./guests
import ./habits { generate, pick_differences }
import ./onlooker
import ./room

fn full_room(seed: Int) -> Tape {
  var rng = random.new(seed)
  invited = guests.invite(edit rng, 30)
  differences = pick_differences(edit rng, 3)
  crowds = generate(edit rng, differences)
  starts = invited.map(guest => Pose { place: guest.start })
  mingle(starts, invited.map(guest => copy crowds.of(guest.badge)), seed)
}

test "the same seed gives the same tape" {
  expect full_room(1) == full_room(1) and full_room(1) != full_room(2)
}

test "everyone walks and stops, stays on the floor and never jumps" {
  recorded = full_room(each(0..20))
  for guest in 0..30 {
    var frames_standing = 0
    for frame in 1..=last_frame {
      place = recorded.frames[frame][guest].place
      expect room.distance_to_wall(place) > 0.3 and room.distance_to_buffet(place) > 0.3
      expect place.distance_to(recorded.frames[frame - 1][guest].place) < 0.22
      if recorded.is_standing(guest, frame) { frames_standing += 1 }
    }

    // Walkers can block each other for good, and such a tape is never dealt.
    expect frames_standing > 75 or onlooker.longest_holdup(recorded, guest) >= 5.0
    expect frames_standing < 870
  }
}

test "guests seldom walk through each other" {
  var overlaps = 0
  for poses in full_room(each(0..20)).frames {
    for i, pose in poses {
      overlaps += poses[..i].count(other => other.place.distance_to(pose.place) < room.body_radius)
    }
  }

  // That's under a tenth of a second for each guest, in the whole tape.
  expect overlaps < 30
}
