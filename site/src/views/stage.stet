// The canvases that show the ballroom.
import browser
import ../game
import ../paint/camera { Camera }
import ../paint/scene
import ../paint/shapes { Pen }
import ../paint/unmasking
import ../playback
import ../rules/tape { guest_near }
import ../rules/vector { Vector }
import ../watching

// Where in the room the mouse is. Guests walk in and out from under it.
var pointer: Vector? = none
live hovered = if @pointer is some(place) { guest_at(place) } else { none }

// Someone with no pointer picks a guest by the buttons in the suspect's bar, or by the keys.
pub view Stage() {
  <div
    id="room"
    class="stage"
    role="presentation"
    on.click={watching.follow(guest_at(place_of(event)))}
    on.pointermove={@pointer = if event.touch { none } else { place_of(event) }}
    on.pointerleave={@pointer = none}
  >
    <canvas aria-hidden="true" on.mount={await show_room(element)}></canvas>
    <canvas
      id="party"
      role="img"
      aria-label="The ballroom from above"
      class.pointing={@hovered is not none}
      class.looping={playback.is_about_to_loop and game.verdict is none}
      on.mount={await show_party(element)}
    ></canvas>
  </div>
}

fn place_of(event: PointerEvent) -> Vector {
  Camera { width: event.width, height: event.height }.to_room(Vector { x: event.x, y: event.y })
}

fn guest_at(place: Vector) -> Int? {
  round = try game.round
  guest_near(round.tape.poses_at(playback.seconds), place)
}

fn show_room(canvas: HTMLCanvasElement) {
  pen = canvas.get_context("2d") else return

  // When the browser's graphics restart, it gives the canvas back blank.
  canvas.on_contextrestored(_ => {
    _ = fit_to_screen(canvas, pen)
    scene.paint_room(pen, camera_for(canvas))
  })

  loop {
    if fit_to_screen(canvas, pen) { scene.paint_room(pen, camera_for(canvas)) }
    _ = await Window.next_frame()
  }
}

fn show_party(canvas: HTMLCanvasElement) {
  pen = canvas.get_context("2d") else return
  var last_frame = await Window.next_frame()
  loop {
    now = await Window.next_frame()

    // A hidden tab gets no frames, so a long gap counts as a short one.
    playback.advance(min(now - last_frame, 250.0) / 1000.0)
    last_frame = now
    _ = fit_to_screen(canvas, pen)

    // No frame leaves its line styles to the next, so one looks the same on a canvas that's new.
    pen.save()
    paint(pen, camera_for(canvas))
    pen.restore()
  }
}

fn paint(pen: Pen, camera: Camera) {
  round = game.round else return
  pen.clear_rect(0, 0, camera.width, camera.height)
  shot = scene.Shot {
    seconds: playback.seconds,
    suspect: watching.suspect,
    hovered: @hovered,
    tailed: watching.tailed,
    ruled_out: watching.ruled_out,
    highlighted: watching.highlighted,
  }

  if game.verdict is some(verdict) {
    unmasking.paint(pen, camera, round.value, verdict.accused, shot, playback.trail_progress)
  } else {
    scene.paint_party(pen, camera, round.value, shot)
  }
}

fn camera_for(canvas: HTMLCanvasElement) -> Camera {
  Camera { width: F64(canvas.client_width), height: F64(canvas.client_height) }
}

// Gives the canvas a pixel for each of the screen's. Returns true if that changed, which wipes it.
fn fit_to_screen(canvas: HTMLCanvasElement, pen: Pen) -> Bool {
  ratio = window.device_pixel_ratio
  width = (F64(canvas.client_width) * ratio).to_int_clamped(1, 8192)
  height = (F64(canvas.client_height) * ratio).to_int_clamped(1, 8192)
  is_resized = canvas.width != width or canvas.height != height
  if is_resized {
    canvas.width = width
    canvas.height = height
  }

  pen.set_transform(ratio, 0, 0, ratio, 0, 0)
  is_resized
}
