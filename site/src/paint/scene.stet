// Puts a whole picture together. The room has a canvas of its own, since it seldom needs
// repainting.
import browser
import math { pi }
import ../rules/measures
import ../rules/round { Round }
import ../rules/sides { Side }
import ../rules/tape { Pose }
import ./ballroom
import ./camera { Camera }
import ./marks
import ./people
import ./shapes { Pen, ink, placed }
import ./tags { Tag, name_tag }

// A moment of the tape, with the player's marks on it.
pub data Shot {
  seconds: F64,
  suspect: Int?,
  hovered: Int?,
  tailed: List<Int>,
  ruled_out: Set<Int>,
  highlighted: Side?,
}

// The guests who have name tags. The tailed come first, so that theirs don't make way for the rest.
pub fn Shot.named(self) -> List<Int> {
  var named = copy @tailed
  for passing in [@suspect, @hovered] {
    if passing is some(guest) and not named.has(guest) { named.push(guest) }
  }

  named
}

pub fn paint_room(pen: Pen, camera: Camera) { in_meters(pen, camera, () => ballroom.paint(pen)) }

pub fn paint_party(pen: Pen, camera: Camera, round: Round, shot: Shot) {
  poses = round.tape.poses_at(shot.seconds)
  in_meters(pen, camera, () => {
    for i, pose in poses {
      if i != shot.suspect { continue }
      marks.paint_footprints(pen, round.tape, i, shot.seconds)
      marks.paint_halo(pen, pose.place, ink)
    }

    for i, pose in poses {
      is_ruled_out = shot.ruled_out.has(i)
      is_faded = is_ruled_out or shot.highlighted == round.guests[i].badge.other()
      paint_guest(pen, round, i, pose, shot.seconds, is_faded: is_faded)
      if is_ruled_out { marks.paint_cross(pen, pose.place) }
    }
  })

  tags.paint(pen, camera, name_tags(camera, round, poses, shot))
}

fn name_tags(camera: Camera, round: Round, poses: [Pose], shot: Shot) -> List<Tag> {
  shot.named().map(guest => name_tag(camera, poses[guest].place, round.guests[guest].name, ink))
}

pub fn paint_guest(
  pen: Pen,
  round: Round,
  guest: Int,
  pose: Pose,
  seconds: F64,
  is_faded: Bool = false,
) {
  frame = round.tape.frame_at(seconds)
  is_talking = not measures.partners(round.tape, guest, frame).is_empty()
  gesture = if is_talking { max(0.0, (2.0 * seconds + F64(guest) * 2.4).sin()) } else { 0.0 }
  pen.global_alpha = if is_faded { 0.25 } else { 1.0 }
  people.paint_shadow(pen, pose)
  people.paint_guest(
    pen,
    round.guests[guest],
    pose,
    not round.tape.is_standing(guest, frame),
    gesture,
  )
  pen.global_alpha = 1.0
}

pub fn in_meters(pen: Pen, camera: Camera, paint: fn()) {
  placed(pen, camera.middle(), if camera.is_turned() { pi / 2.0 } else { 0.0 }, () => {
    pen.scale(camera.pixels_per_meter(), camera.pixels_per_meter())
    paint()
  })
}
