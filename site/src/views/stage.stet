// The canvases that show the ballroom.
import browser
import ../game
import ../paint/camera { Camera }
import ../paint/scene
import ../paint/shapes { Pen }
import ../playback

pub view Stage() {
  <div class="stage">
    <canvas aria-hidden="true" on.mount={await show_room(element)}></canvas>
    <canvas
      id="party"
      role="img"
      aria-label="The ballroom from above"
      on.mount={await show_party(element)}
    ></canvas>
  </div>
}

fn show_room(canvas: HTMLCanvasElement) {
  pen = canvas.get_context("2d") else return
  loop {
    if fit_to_screen(canvas, pen) { scene.paint_room(pen, camera_for(canvas)) }
    _ = await Window.next_frame()
  }
}

fn show_party(canvas: HTMLCanvasElement) {
  pen = canvas.get_context("2d") else return
  var last_frame = await Window.next_frame()
  loop {
    now = await Window.next_frame()

    // A hidden tab gets no frames, so a long gap counts as a short one.
    playback.advance(min(now - last_frame, 250.0) / 1000.0)
    last_frame = now
    _ = fit_to_screen(canvas, pen)
    if game.round is some(round) {
      scene.paint_party(pen, camera_for(canvas), round.value, playback.seconds)
    }
  }
}

fn camera_for(canvas: HTMLCanvasElement) -> Camera {
  Camera { width: F64(canvas.client_width), height: F64(canvas.client_height) }
}

// Gives the canvas a pixel for each of the screen's. Returns true if that changed, which wipes it.
fn fit_to_screen(canvas: HTMLCanvasElement, pen: Pen) -> Bool {
  ratio = window.device_pixel_ratio
  width = (F64(canvas.client_width) * ratio).to_int_clamped(1, 8192)
  height = (F64(canvas.client_height) * ratio).to_int_clamped(1, 8192)
  if canvas.width == width and canvas.height == height { return false }
  canvas.width = width
  canvas.height = height
  pen.scale(ratio, ratio)
  true
}
