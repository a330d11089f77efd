// The names and labels on the canvas. They're painted in pixels, so that they stay upright and
// legible at any size.
import browser
import ../rules/vector { Vector, polar }
import ./camera { Camera }
import ./marks
import ./shapes { Pen, line }

const tag_height = 20.0
const padding = 7.0
const gap = 2.0

// `middle` is where the tag would best go, and `bearer` is where the guest that it names is.
pub data Tag {
  text: Text,
  color: Text,
  middle: Vector,
  bearer: Vector? = none,
  is_singled_out: Bool = false,  // Whether even a label that names nobody keeps off this guest.
}

// Where a tag does go, or a patch that it has to keep off.
pub data Plate { left: F64, top: F64, width: F64, height: F64 = tag_height }

pub fn name_tag(camera: Camera, place: Vector, name: Str, color: Str) -> Tag {
  pixel = camera.to_screen(place)
  clearance = 0.75 * camera.pixels_per_meter() + 12.0
  y = if pixel.y > clearance + 12.0 { pixel.y - clearance } else { pixel.y + clearance }
  Tag { text: name, color, middle: Vector { x: pixel.x, y }, bearer: pixel }
}

pub fn paint(pen: Pen, camera: Camera, tags: [Tag]) {
  pen.font = "600 12px system-ui, sans-serif"
  pen.text_baseline = :middle
  plates = arrange(camera, tags, text => pen.measure_text(text).width)
  for i, plate in plates { paint_leader(pen, camera, tags[i], plate) }
  for i, plate in plates {
    pen.begin_path()
    pen.round_rect(plate.left, plate.top, plate.width, tag_height, tag_height / 2.0)
    pen.fill_style = tags[i].color
    pen.fill()
    pen.fill_style = "white"
    pen.fill_text(tags[i].text, plate.left + padding, plate.top + tag_height / 2.0 + 0.5)
  }
}

// In a crowd a tag may be pushed aside, so a line ties it to its guest.
fn paint_leader(pen: Pen, camera: Camera, tag: Tag, plate: Plate) {
  bearer = tag.bearer else return
  middle = Vector { x: plate.left + plate.width / 2.0, y: plate.top + tag_height / 2.0 }
  edge = bearer + polar((middle - bearer).angle(), guest_radius(camera))
  line(pen, [middle, edge], 1.5, tag.color)
}

fn guest_radius(camera: Camera) -> F64 { marks.halo_radius * camera.pixels_per_meter() }

// Each tag makes way for those before it, and for the guests who are singled out. A name also keeps
// off every guest who is named.
pub fn arrange(camera: Camera, tags: [Tag], text_width: fn(Str) -> F64) -> List<Plate> {
  named = bearer_patches(camera, tags)
  singled_out = bearer_patches(camera, tags.filter(tag => tag.is_singled_out))
  var plates = List<Plate>()
  for tag in tags {
    width = text_width(tag.text) + 2.0 * padding
    wanted = Plate { left: tag.middle.x - width / 2.0, top: tag.middle.y - tag_height / 2.0, width }
    taken = (copy plates) + (if tag.bearer is none { copy singled_out } else { copy named })
    plates.push(nearest_clear(camera, wanted.on_canvas(camera), taken))
  }

  plates
}

fn bearer_patches(camera: Camera, tags: [Tag]) -> List<Plate> {
  radius = guest_radius(camera)
  tags.filter_map(tag => tag.bearer).map(at => Plate {
    left: at.x - radius,
    top: at.y - radius,
    width: 2.0 * radius,
    height: 2.0 * radius,
  })
}

// Tries the places that are just beside the plates already taken. If none is clear, it gives the
// one that covers the fewest.
fn nearest_clear(camera: Camera, wanted: Plate, taken: [Plate]) -> Plate {
  if wanted.count_covered(taken) == 0 { return wanted }

  lefts = [wanted.left]
    + taken.flat_map(other => [other.left - wanted.width - gap, other.left + other.width + gap])
  tops = [wanted.top]
    + taken.flat_map(other => [other.top - wanted.height - gap, other.top + other.height + gap])
  var best = wanted, lowest_cost = (wanted.count_covered(taken), 0.0)
  for left in lefts {
    for top in tops {
      plate = Plate { ..wanted, left, top }.on_canvas(camera)
      cost = (plate.count_covered(taken), (plate.left - wanted.left).hypot(plate.top - wanted.top))
      if cost < lowest_cost {
        best = plate
        lowest_cost = cost
      }
    }
  }

  best
}

fn Plate.on_canvas(self, camera: Camera) -> Plate {
  Plate {
    ..self,
    left: max(gap, min(@left, camera.width - @width - gap)),
    top: max(gap, min(@top, camera.height - @height - gap)),
  }
}

fn Plate.count_covered(self, others: [Plate]) -> Int {
  others.count(
    other => other.top - @height < @top < other.top + other.height
      and other.left - @width < @left < other.left + other.width
  )
}
