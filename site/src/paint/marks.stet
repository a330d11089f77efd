// What's drawn over and under the guests to point them out.
import browser
import ../rules/tape { Tape }
import ../rules/vector { Vector }
import ./camera { Camera }
import ./shapes { Pen, disc, ink, line, outline, oval, placed }

const footprint_gap = 0.5
const frames_to_fade = 120

pub fn paint_halo(pen: Pen, place: Vector, color: Str) {
  disc(pen, place.x, place.y, 0.66, "#fffdf5")
  outline(pen, 0.08, color)
}

// A guest's recent steps, which fade with age.
pub fn paint_footprints(pen: Pen, tape: Tape, guest: Int, seconds: F64) {
  now = tape.frame_at(seconds)
  for frame in max(1, now - frames_to_fade)..=now {
    pose = tape.frames[frame][guest]
    steps = (pose.walked / footprint_gap).floor()
    if steps == (tape.frames[frame - 1][guest].walked / footprint_gap).floor() { continue }

    foot = if steps.floor_mod(2.0) == 0.0 { 0.1 } else { -0.1 }
    pen.global_alpha = 0.6 * (1.0 - F64(now - frame) / F64(frames_to_fade))
    placed(pen, pose.place, pose.facing, () => oval(pen, 0.0, foot, 0.12, 0.055, ink))
  }

  pen.global_alpha = 1.0
}

pub fn paint_cross(pen: Pen, place: Vector) {
  for arm in [Vector { x: 0.22, y: 0.22 }, Vector { x: 0.22, y: -0.22 }] {
    line(pen, [place - arm, place + arm], 0.08, ink)
  }
}

// Tags are painted in pixels, so that they stay upright and legible at any size.
pub fn paint_name_tag(pen: Pen, camera: Camera, place: Vector, name: Str, color: Str) {
  pixel = camera.to_screen(place)
  clearance = 0.75 * camera.pixels_per_meter() + 12.0
  y = if pixel.y > clearance + 12.0 { pixel.y - clearance } else { pixel.y + clearance }
  paint_tag(pen, camera, Vector { x: pixel.x, y }, name, color)
}

pub fn paint_tag(pen: Pen, camera: Camera, pixel: Vector, text: Str, color: Str) {
  pen.font = "600 12px system-ui, sans-serif"
  width = pen.measure_text(text).width + 14.0
  left = max(2.0, min(pixel.x - width / 2.0, camera.width - width - 2.0))
  pen.begin_path()
  pen.round_rect(left, pixel.y - 10.0, width, 20, 10)
  pen.fill_style = color
  pen.fill()
  pen.text_baseline = :middle
  pen.fill_style = "white"
  pen.fill_text(text, left + 7.0, pixel.y + 0.5)
}
