// Puts a whole picture together. The room has a canvas of its own, since it seldom needs
// repainting.
import browser
import math { pi }
import ../rules/measures
import ../rules/round { Round }
import ./ballroom
import ./camera { Camera }
import ./people
import ./shapes { Pen, placed }

pub fn paint_room(pen: Pen, camera: Camera) { in_meters(pen, camera, () => ballroom.paint(pen)) }

pub fn paint_party(pen: Pen, camera: Camera, round: Round, seconds: F64) {
  pen.clear_rect(0, 0, camera.width, camera.height)
  poses = round.tape.poses_at(seconds)
  frame = round.tape.frame_at(seconds)
  in_meters(pen, camera, () => {
    for pose in poses { people.paint_shadow(pen, pose) }
    for i, guest in round.guests {
      is_talking = not measures.partners(round.tape, i, frame).is_empty()
      gesture = if is_talking { max(0.0, (2.0 * seconds + F64(i) * 2.4).sin()) } else { 0.0 }
      people.paint_guest(pen, guest, poses[i], not round.tape.is_standing(i, frame), gesture)
    }
  })
}

fn in_meters(pen: Pen, camera: Camera, paint: fn()) {
  placed(pen, camera.middle(), if camera.is_turned() { pi / 2.0 } else { 0.0 }, () => {
    pen.scale(camera.pixels_per_meter(), camera.pixels_per_meter())
    paint()
  })
}
