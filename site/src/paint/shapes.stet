// The few shapes that everything else is painted with.
import browser
import math { tau }
import ../rules/vector { Vector }

pub type Pen = CanvasRenderingContext2D

pub const ink = "#241a22"
pub const brass = "#b9975b"

pub fn disc(pen: Pen, x: F64, y: F64, radius: F64, color: Str) {
  oval(pen, x, y, radius, radius, color)
}

// The path is left in place, so that `outline` can follow.
pub fn oval(pen: Pen, x: F64, y: F64, across: F64, down: F64, color: Str) {
  pen.begin_path()
  pen.ellipse(x, y, across, down, 0, 0, tau)
  pen.fill_style = color
  pen.fill()
}

pub fn outline(pen: Pen, width: F64, color: Str) {
  pen.line_width = width
  pen.stroke_style = color
  pen.stroke()
}

pub fn ring(pen: Pen, center: Vector, radius: F64, width: F64, color: Str) {
  pen.begin_path()
  pen.arc(center.x, center.y, radius, 0, tau)
  outline(pen, width, color)
}

// A rectangle that's centered on the origin.
pub fn slab(pen: Pen, width: F64, height: F64, color: Str) {
  pen.fill_style = color
  pen.fill_rect(-width / 2.0, -height / 2.0, width, height)
}

pub fn line(pen: Pen, points: [Vector], width: F64, color: Str) {
  pen.line_cap = :round
  pen.line_join = :round
  pen.begin_path()
  for point in points { pen.line_to(point.x, point.y) }
  outline(pen, width, color)
}

// Paints with the origin moved to `place`, and x pointing along `angle`.
pub fn placed(pen: Pen, place: Vector, angle: F64, paint: fn()) {
  pen.save()
  pen.translate(place.x, place.y)
  pen.rotate(angle)
  paint()
  pen.restore()
}
