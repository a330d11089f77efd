// The names and labels on the canvas. They're painted in pixels, so that they stay upright and
// legible at any size.
import browser
import ../rules/vector { Vector }
import ./camera { Camera }
import ./shapes { Pen }

const height = 20.0
const padding = 7.0
const gap = 2.0

// `middle` is where the tag would best go.
pub data Tag { text: Text, color: Text, middle: Vector }

// Where a tag does go.
pub data Plate { left: F64, top: F64, width: F64 }

pub fn name_tag(camera: Camera, place: Vector, name: Str, color: Str) -> Tag {
  pixel = camera.to_screen(place)
  clearance = 0.75 * camera.pixels_per_meter() + 12.0
  y = if pixel.y > clearance + 12.0 { pixel.y - clearance } else { pixel.y + clearance }
  Tag { text: name, color, middle: Vector { x: pixel.x, y } }
}

pub fn paint(pen: Pen, camera: Camera, tags: [Tag]) {
  pen.font = "600 12px system-ui, sans-serif"
  pen.text_baseline = :middle
  for i, plate in arrange(camera, tags, text => pen.measure_text(text).width) {
    pen.begin_path()
    pen.round_rect(plate.left, plate.top, plate.width, height, height / 2.0)
    pen.fill_style = tags[i].color
    pen.fill()
    pen.fill_style = "white"
    pen.fill_text(tags[i].text, plate.left + padding, plate.top + height / 2.0 + 0.5)
  }
}

pub fn arrange(camera: Camera, tags: [Tag], text_width: fn(Str) -> F64) -> List<Plate> {
  var plates = List<Plate>()
  for tag in tags {
    width = text_width(tag.text) + 2.0 * padding
    left = max(gap, min(tag.middle.x - width / 2.0, camera.width - width - gap))
    plates.push(Plate { left, top: tag.middle.y - height / 2.0, width })
  }

  plates
}
