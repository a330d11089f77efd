// The names and labels on the canvas. They're painted in pixels, so that they stay upright and
// legible at any size.
import browser
import ../rules/vector { Vector }
import ./camera { Camera }
import ./shapes { Pen }

const height = 20.0
const padding = 7.0
const gap = 2.0

// `middle` is where the tag would best go.
pub data Tag { text: Text, color: Text, middle: Vector }

// Where a tag does go.
pub data Plate { left: F64, top: F64, width: F64 }

pub fn name_tag(camera: Camera, place: Vector, name: Str, color: Str) -> Tag {
  pixel = camera.to_screen(place)
  clearance = 0.75 * camera.pixels_per_meter() + 12.0
  y = if pixel.y > clearance + 12.0 { pixel.y - clearance } else { pixel.y + clearance }
  Tag { text: name, color, middle: Vector { x: pixel.x, y } }
}

pub fn paint(pen: Pen, camera: Camera, tags: [Tag]) {
  pen.font = "600 12px system-ui, sans-serif"
  pen.text_baseline = :middle
  for i, plate in arrange(camera, tags, text => pen.measure_text(text).width) {
    pen.begin_path()
    pen.round_rect(plate.left, plate.top, plate.width, height, height / 2.0)
    pen.fill_style = tags[i].color
    pen.fill()
    pen.fill_style = "white"
    pen.fill_text(tags[i].text, plate.left + padding, plate.top + height / 2.0 + 0.5)
  }
}

// Each tag makes way for those before it.
pub fn arrange(camera: Camera, tags: [Tag], text_width: fn(Str) -> F64) -> List<Plate> {
  var plates = List<Plate>()
  for tag in tags {
    width = text_width(tag.text) + 2.0 * padding
    wanted = Plate { left: tag.middle.x - width / 2.0, top: tag.middle.y - height / 2.0, width }
    plates.push(nearest_clear(camera, wanted.on_canvas(camera), plates))
  }

  plates
}

// Tries the places that are just beside the plates already taken. If none is clear, it gives the
// one that covers the fewest.
fn nearest_clear(camera: Camera, wanted: Plate, taken: [Plate]) -> Plate {
  if wanted.count_covered(taken) == 0 { return wanted }

  lefts = [wanted.left]
    + taken.flat_map(other => [other.left - wanted.width - gap, other.left + other.width + gap])
  tops =
    [wanted.top] + taken.flat_map(other => [other.top - height - gap, other.top + height + gap])
  var best = wanted, lowest_cost = (wanted.count_covered(taken), 0.0)
  for left in lefts {
    for top in tops {
      plate = Plate { ..wanted, left, top }.on_canvas(camera)
      cost = (plate.count_covered(taken), (plate.left - wanted.left).hypot(plate.top - wanted.top))
      if cost < lowest_cost {
        best = plate
        lowest_cost = cost
      }
    }
  }

  best
}

fn Plate.on_canvas(self, camera: Camera) -> Plate {
  Plate {
    ..self,
    left: max(gap, min(@left, camera.width - @width - gap)),
    top: max(gap, min(@top, camera.height - height - gap)),
  }
}

fn Plate.count_covered(self, others: [Plate]) -> Int {
  others.count(
    other => (@top - other.top).abs() < height
      and other.left - @width < @left < other.left + other.width
  )
}
