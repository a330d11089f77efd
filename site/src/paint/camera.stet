// How the room fits on the canvas. On a tall canvas, such as a phone's, it's given a quarter turn.
import ../rules/room
import ../rules/vector { Vector }

pub const wall_thickness = 0.5

// The canvas's size, in CSS pixels.
pub data Camera { width: F64, height: F64 }

pub fn Camera.is_turned(self) -> Bool { @height > @width }

pub fn Camera.pixels_per_meter(self) -> F64 {
  max(@width, @height) / (2.0 * (room.half_width + wall_thickness))
}

pub fn Camera.middle(self) -> Vector { Vector { x: @width, y: @height } / 2.0 }

pub fn Camera.to_screen(self, place: Vector) -> Vector {
  turned = if @is_turned() { Vector { x: -place.y, y: place.x } } else { place }
  @middle() + turned * @pixels_per_meter()
}

pub fn Camera.to_room(self, pixel: Vector) -> Vector {
  turned = (pixel - @middle()) / @pixels_per_meter()
  if @is_turned() { Vector { x: turned.y, y: -turned.x } } else { turned }
}

test "a place and its pixel correspond, whichever way the canvas is turned" {
  place = Vector { x: 10.0, y: -5.0 }
  (camera, pixel) = each(
    (Camera { width: 920.0, height: 600.0 }, Vector { x: 860.0, y: 100.0 }),
    (Camera { width: 300.0, height: 460.0 }, Vector { x: 250.0, y: 430.0 }),
  )
  expect camera.to_screen(place) == pixel and camera.to_room(pixel) == place
}
