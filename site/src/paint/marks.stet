// What's drawn over and under the guests to point them out.
import browser
import ../rules/tape { Tape }
import ../rules/vector { Vector }
import ./shapes { Pen, disc, ink, line, outline, oval, placed }

pub const halo_radius = 0.66
const footprint_gap = 0.5
const frames_to_fade = 120

pub fn paint_halo(pen: Pen, place: Vector, color: Str) {
  disc(pen, place.x, place.y, halo_radius, "#fffdf5")
  outline(pen, 0.08, color)
}

// A guest's recent steps, which fade with age.
pub fn paint_footprints(pen: Pen, tape: Tape, guest: Int, seconds: F64) {
  now = tape.frame_at(seconds)
  for frame in max(1, now - frames_to_fade)..=now {
    pose = tape.frames[frame][guest]
    steps = (pose.walked / footprint_gap).floor()
    if steps == (tape.frames[frame - 1][guest].walked / footprint_gap).floor() { continue }

    foot = if steps.floor_mod(2.0) == 0.0 { 0.1 } else { -0.1 }
    pen.global_alpha = 0.6 * (1.0 - F64(now - frame) / F64(frames_to_fade))
    placed(pen, pose.place, pose.facing, () => oval(pen, 0.0, foot, 0.12, 0.055, ink))
  }

  pen.global_alpha = 1.0
}

pub fn paint_cross(pen: Pen, place: Vector) {
  for arm in [Vector { x: 0.22, y: 0.22 }, Vector { x: 0.22, y: -0.22 }] {
    line(pen, [place - arm, place + arm], 0.08, ink)
  }
}
