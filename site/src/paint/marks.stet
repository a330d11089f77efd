// What's drawn over and under the guests to point them out.
import browser
import ../rules/vector { Vector }
import ./camera { Camera }
import ./shapes { Pen, disc, ink, line, outline }

pub fn paint_halo(pen: Pen, place: Vector, color: Str) {
  disc(pen, place.x, place.y, 0.66, "#fffdf5")
  outline(pen, 0.08, color)
}

pub fn paint_cross(pen: Pen, place: Vector) {
  for arm in [Vector { x: 0.22, y: 0.22 }, Vector { x: 0.22, y: -0.22 }] {
    line(pen, [place - arm, place + arm], 0.08, ink)
  }
}

// Tags are painted in pixels, so that they stay upright and legible at any size.
pub fn paint_name_tag(pen: Pen, camera: Camera, place: Vector, name: Str, color: Str) {
  pixel = camera.to_screen(place)
  clearance = 0.75 * camera.pixels_per_meter() + 12.0
  y = if pixel.y > clearance + 12.0 { pixel.y - clearance } else { pixel.y + clearance }
  paint_tag(pen, camera, Vector { x: pixel.x, y }, name, color)
}

pub fn paint_tag(pen: Pen, camera: Camera, pixel: Vector, text: Str, color: Str) {
  pen.font = "600 12px system-ui, sans-serif"
  width = pen.measure_text(text).width + 14.0
  left = max(2.0, min(pixel.x - width / 2.0, camera.width - width - 2.0))
  pen.begin_path()
  pen.round_rect(left, pixel.y - 10.0, width, 20, 10)
  pen.fill_style = color
  pen.fill()
  pen.text_baseline = :middle
  pen.fill_style = "white"
  pen.fill_text(text, left + 7.0, pixel.y + 0.5)
}
