// The canvas, and the loop that draws each frame on it.
import browser
import ./art/camera { Camera }
import ./art/ink { Pen }
import ./art/stonework
import ./rules/vector { Vector }
import ./session

// A hidden tab gets no frames, so a long gap counts as a short one.
const longest_frame_ms = 100.0

pub view Stage() {
  <canvas role="img" aria-label="The dungeon" on.mount={await animate(element)}></canvas>
}

fn animate(canvas: HTMLCanvasElement) {
  pen = canvas.get_context("2d") else return
  stones = stonework.paint(session.plan.floor_without_gate())
  var last_frame = await Window.next_frame()
  loop {
    now = await Window.next_frame()
    session.pass_time(min(now - last_frame, longest_frame_ms) / 1000.0)
    last_frame = now

    screen = Vector { x: F64(canvas.client_width), y: F64(canvas.client_height) }
    camera = Camera.on(session.game.heart(), session.game.floor.size(), screen, 1.0)
    begin_frame(canvas, pen, camera, screen)
    if stones is some(picture) { stonework.show(pen, picture) }
    session.scene.draw(pen, session.game)
  }
}

// Fits the canvas to the screen's pixels, wipes it, and sets the pen to the world's coordinates.
fn begin_frame(canvas: HTMLCanvasElement, pen: Pen, camera: Camera, screen: Vector) {
  density = min(window.device_pixel_ratio, 2.0)
  width = (screen.x * density).to_int_clamped(1, 8000)
  height = (screen.y * density).to_int_clamped(1, 8000)
  if canvas.width != width { canvas.width = width }
  if canvas.height != height { canvas.height = height }

  pen.reset_transform()
  pen.fill_style = ink.night
  pen.fill_rect(0, 0, width, height)
  origin = camera.to_screen(Vector {}, screen) * density
  pen.translate(origin.x, origin.y)
  pen.scale(camera.scale * density, camera.scale * density)
}
