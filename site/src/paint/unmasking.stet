// The picture after an accusation, when the lights go down and the stray's trail is drawn.
import browser
import ../rules/comparing { beside_stray }
import ../rules/measures { Stop }
import ../rules/round { Round }
import ../rules/tape { Pose, last_frame, seconds_per_frame }
import ../rules/vector { Vector }
import ./camera { Camera }
import ./marks
import ./scene { Shot, in_meters, paint_guest }
import ./shapes { Pen, disc, ink, line, outline, placed, ring }
import ./tags { Tag, name_tag }

// style.css has the trails' colors too.
const trail_color = "#ff5c8a"
const tag_color = "#b81e52"
const chosen_color = "#7dffc4"
const chosen_tag_color = "#0b6b47"
const frames_per_arrow = 18
const same_spot = 1.0

// `progress` runs from 0 to 1 as the trails are drawn.
pub fn paint(pen: Pen, camera: Camera, round: Round, accused: Str, shot: Shot, progress: F64) {
  (poses, seconds) = (round.tape.poses_at(shot.seconds), shot.seconds)
  reached = (progress * F64(last_frame)).to_int_clamped(0, last_frame)
  stops = stops_reached(round, round.stray(), reached)
  chosen = beside_stray(shot.suspect, round.stray())
  in_meters(pen, camera, () => {
    for i, pose in poses { paint_guest(pen, round, i, pose, seconds) }
    dim_lights(pen, poses[round.stray()].place, min(1.0, 5.0 * progress))
    if chosen is some(guest) { paint_chosen_trail(pen, round, guest, reached) }
    for stop in stops { paint_stop(pen, stop) }
    paint_trail(pen, round.tape.frames[..reached + 1].map(frame => frame[round.stray()]))
    if chosen is some(guest) { single_out(pen, round, guest, seconds, chosen_tag_color) }
    single_out(pen, round, round.stray(), seconds, tag_color)
  })

  tags.paint(pen, camera, labels(camera, round, stops, accused, shot))
}

fn stops_reached(round: Round, guest: Int, frame: Int) -> List<Stop> {
  measures.stops(round.tape, guest).filter(stop => stop.arrived <= frame)
}

// The stops come first, so that their labels stay put as the names go by. They step aside only
// for the stray and the chosen guest.
fn labels(camera: Camera, round: Round, stops: [Stop], accused: Str, shot: Shot) -> List<Tag> {
  (stray, poses) = (round.guests[round.stray()], round.tape.poses_at(shot.seconds))
  var found = group_by_spot(stops).map(visits => Tag {
    text: spot_text(visits),
    color: ink,
    middle: label_middle(camera, visits[0]),
  })

  // This label is on the very spot, so it waits until the stray has left.
  if poses[round.stray()].place.distance_to(stray.start) >= same_spot {
    found.push(Tag { text: "Start", color: ink, middle: camera.to_screen(stray.start) })
  }

  stray_tag = name_tag(camera, poses[round.stray()].place, stray.name, tag_color)
  found.push(Tag { ..stray_tag, is_singled_out: true })
  for guest in shot.named() {
    if guest == round.stray() { continue }
    name = round.guests[guest].name
    text = if name == accused { "{name}, your pick" } else { copy name }
    color = if guest == shot.suspect { chosen_tag_color } else { ink }
    tag = name_tag(camera, poses[guest].place, text, color)
    found.push(Tag { ..tag, is_singled_out: guest == shot.suspect })
  }

  found
}

fn dim_lights(pen: Pen, spotlight: Vector, amount: F64) {
  shade = pen.create_radial_gradient(spotlight.x, spotlight.y, 1.2, spotlight.x, spotlight.y, 3.2)
  shade.add_color_stop(0, "rgb(28 12 30 / 0)")
  shade.add_color_stop(1, "rgb(28 12 30 / {(0.68 * amount).to_fixed(3)})")
  pen.fill_style = shade
  pen.fill_rect(-20, -20, 40, 40)
}

fn paint_trail(pen: Pen, trail: [Pose]) {
  line(pen, trail.map(pose => pose.place), 0.11, trail_color)
  for frame in frames_per_arrow..trail.size by frames_per_arrow {
    step = trail[frame].place - trail[frame - 1].place
    if step.length() == 0.0 { continue }
    arrow = [Vector { x: -0.2, y: -0.18 }, Vector {}, Vector { x: -0.2, y: 0.18 }]
    placed(pen, trail[frame].place, step.angle(), () => line(pen, arrow, 0.07, trail_color))
  }
}

// This one is dashed and its stops are hollow, so the two differ in more than color.
fn paint_chosen_trail(pen: Pen, round: Round, guest: Int, reached: Int) {
  for stop in stops_reached(round, guest, reached) {
    ring(pen, stop.place, stop_radius(stop), 0.05, chosen_color)
  }

  pen.set_line_dash([0.25, 0.25])
  line(pen, round.tape.frames[..reached + 1].map(frame => frame[guest].place), 0.09, chosen_color)
  pen.set_line_dash([])
}

// A stop's area is in proportion to how long it lasted.
fn stop_radius(stop: Stop) -> F64 { 0.06 * F64(stop.frames).sqrt() }

fn paint_stop(pen: Pen, stop: Stop) {
  disc(pen, stop.place.x, stop.place.y, stop_radius(stop), "rgb(255 92 138 / 0.3)")
  outline(pen, 0.04, trail_color)
}

// Stops on the same spot share a label, since one label would hide the other.
fn group_by_spot(stops: [Stop]) -> List<List<Stop>> {
  var spots = List<List<Stop>>()
  for stop in stops {
    if spots.find_where(visits => visits[0].place.distance_to(stop.place) < same_spot) is some(i) {
      spots[i].push(stop)
    } else {
      spots.push([stop])
    }
  }

  spots
}

// A label goes below its circle, and far enough that it doesn't hide the stray standing there.
fn label_middle(camera: Camera, stop: Stop) -> Vector {
  radius = max(stop_radius(stop), marks.halo_radius)
  camera.to_screen(stop.place) + Vector { y: radius * camera.pixels_per_meter() + 12.0 }
}

fn spot_text(visits: [Stop]) -> Text { visits.map(stop_text).join(", ") }

fn stop_text(stop: Stop) -> Text {
  if stop.is_cut_off { "End" } else { "{(F64(stop.frames) * seconds_per_frame).to_fixed(1)} s" }
}

test "each stop's length is labeled, even if the stray comes back to the same spot" {
  stops = [
    Stop { place: Vector { x: 4.0 }, arrived: 40, frames: 125 },
    Stop { place: Vector { x: 8.0 }, arrived: 200, frames: 60 },
    Stop { place: Vector { x: 4.5 }, arrived: 880, frames: 20, is_cut_off: true },
  ]
  expect group_by_spot(stops).map(visits => spot_text(visits)) == ["12.5 s, End", "6.0 s"]
}

// Lights up a guest, along with whoever they're talking to.
fn single_out(pen: Pen, round: Round, guest: Int, seconds: F64, color: Str) {
  poses = round.tape.poses_at(seconds)
  company = measures.partners(round.tape, guest, round.tape.frame_at(seconds))
  marks.paint_halo(pen, poses[guest].place, color)
  for i in company + [guest] { paint_guest(pen, round, i, poses[i], seconds) }
}
