// Paints each frame on the canvas: the stonework, the scene over it, and then the markers.
import browser
import ../rules/game { Game }
import ../rules/plan { Plan }
import ../rules/vector { Vector }
import ./camera { Camera }
import ./framing { Viewport }
import ./ink { Pen }
import ./markers
import ./scene { Scene }
import ./stonework

pub type Painter { canvas: HTMLCanvasElement, pen: Pen, stones: HTMLCanvasElement? }

pub fn Painter.of(canvas: HTMLCanvasElement, plan: Plan) -> Painter? {
  pen = try canvas.get_context("2d")
  Painter { canvas, pen, stones: stonework.paint(plan.floor_without_gate(), plan.rats()) }
}

pub fn Painter.draw_world(self, game: Game, scene: Scene, camera: Camera, screen: Vector) {
  begin_frame(@canvas, @pen, camera, screen)
  if @stones is some(picture) { stonework.show(@pen, picture) }
  scene.draw(@pen, game)
}

pub fn Painter.draw_markers(self, game: Game, camera: Camera, viewport: Viewport) {
  @pen.reset_transform()
  @pen.scale(pixel_density(), pixel_density())
  for marker in markers.arrange(game, camera, viewport.screen, viewport.pads) {
    markers.draw(@pen, marker)
  }
}

fn pixel_density() -> F64 { min(window.device_pixel_ratio, 2.0) }

// Fits the canvas to the screen's pixels, wipes it, and sets the pen to the world's coordinates.
fn begin_frame(canvas: HTMLCanvasElement, pen: Pen, camera: Camera, screen: Vector) {
  density = pixel_density()
  width = (screen.x * density).to_int_clamped(1, 8000)
  height = (screen.y * density).to_int_clamped(1, 8000)
  if canvas.width != width { canvas.width = width }
  if canvas.height != height { canvas.height = height }

  pen.reset_transform()
  pen.fill_style = ink.night
  pen.fill_rect(0, 0, width, height)
  origin = camera.to_screen(Vector {}, screen) * density
  pen.translate(origin.x, origin.y)
  pen.scale(camera.scale * density, camera.scale * density)
}
