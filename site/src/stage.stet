// The canvas, and the loop that draws each frame on it.
import browser
import ./art/camera { Camera }
import ./art/framing
import ./art/ink { Pen }
import ./art/markers
import ./art/rect { Rect }
import ./art/stonework
import ./input/controls { Steering }
import ./input/keyboard
import ./input/pads
import ./input/pointer
import ./narration
import ./rules/vector { Vector }
import ./session

// A hidden tab gets no frames, so a long gap counts as a short one.
const longest_frame_ms = 100.0

pub view Stage() {
  <canvas
    role="img"
    aria-label={narration.description(session.game)}
    on.pointerdown={if event.button == 0 { point(event) }}
    on.pointermove={pointer.move(event)}
    on.pointerup={pointer.lift(event)}
    on.pointercancel={pointer.lift(event)}
    on.contextmenu={event.prevent_default()}
    on.mount={await animate(element)}
  ></canvas>
}

fn point(event: PointerEvent) {
  pointer.press(event)
  session.wake()
}

fn steering(camera: Camera, screen: Vector) -> Steering {
  Steering {
    held: keyboard.held + pads.held,
    aim: pointer.pixel.map(pixel => camera.to_world(pixel, screen)),
  }
}

fn animate(canvas: HTMLCanvasElement) {
  pen = canvas.get_context("2d") else return
  stones = stonework.paint(session.plan.floor_without_gate(), session.plan.rats())
  var last_camera: Camera? = none
  var last_frame = await Window.next_frame()
  loop {
    now = await Window.next_frame()
    seconds = min(now - last_frame, longest_frame_ms) / 1000.0
    last_frame = now

    screen = Vector { x: F64(canvas.client_width), y: F64(canvas.client_height) }
    goal = shot(screen)
    var camera = last_camera else goal
    camera.glide(goal, seconds)

    // The glide and the ticks can each spoil the framing, which the pointer's aim needs too.
    pads = pads_over(canvas)
    keep_docking_in_view(edit camera, screen, pads)
    session.pass_time(seconds, steering(camera, screen))
    keep_docking_in_view(edit camera, screen, pads)
    last_camera = camera

    begin_frame(canvas, pen, camera, screen)
    if stones is some(picture) { stonework.show(pen, picture) }
    session.scene.draw(pen, session.game)
    if session.phase is :playing | :paused { draw_markers(pen, camera, screen, pads) }
  }
}

fn draw_markers(pen: Pen, camera: Camera, screen: Vector, pads: [Rect]) {
  pen.reset_transform()
  pen.scale(pixel_density(), pixel_density())
  for marker in markers.arrange(session.game, camera, screen, pads) { markers.draw(pen, marker) }
}

// On a phone that's held sideways, the pads float over the picture.
fn pads_over(canvas: HTMLCanvasElement) -> List<Rect> {
  frame = canvas.get_bounding_client_rect()
  var areas = List<Rect>()
  for pad in document.query_selector_all(".pads button") {
    // A pad's box shrinks a little while it's pressed, which mustn't move the picture.
    box = pad.get_bounding_client_rect()
    center = Vector { x: box.x + box.width / 2.0 - frame.x, y: box.y + box.height / 2.0 - frame.y }
    reach = Vector { x: F64(pad.offset_width), y: F64(pad.offset_height) } / 2.0
    areas.push(Rect { center, reach })
  }

  areas
}

// The camera shows the whole dungeon at first, and closes in as the slime nears a lock.
fn shot(screen: Vector) -> Camera {
  (heart, world) = (session.game.heart(), session.game.floor.size())
  if session.phase is :title | :ready { return Camera.whole(world, screen) }
  to_lock = session.game.locks.map(lock => lock.mouth.distance_to(heart)).min() else 1000.0
  closeness = if prefers_stillness() { 0.0 } else { 1.0 - ink.ease(to_lock, 120.0, 240.0) }
  Camera.on(heart, world, screen, 1.0 + 0.3 * closeness)
}

fn keep_docking_in_view(edit camera: Camera, screen: Vector, pads: [Rect]) {
  if session.phase is :title | :ready { return }
  framing.frame_docking(edit camera, session.game.pose().center, session.game.locks, screen, pads)
}

fn prefers_stillness() -> Bool {
  window.match_media("(prefers-reduced-motion: reduce)").matches
}

fn pixel_density() -> F64 { min(window.device_pixel_ratio, 2.0) }

// Fits the canvas to the screen's pixels, wipes it, and sets the pen to the world's coordinates.
fn begin_frame(canvas: HTMLCanvasElement, pen: Pen, camera: Camera, screen: Vector) {
  density = pixel_density()
  width = (screen.x * density).to_int_clamped(1, 8000)
  height = (screen.y * density).to_int_clamped(1, 8000)
  if canvas.width != width { canvas.width = width }
  if canvas.height != height { canvas.height = height }

  pen.reset_transform()
  pen.fill_style = ink.night
  pen.fill_rect(0, 0, width, height)
  origin = camera.to_screen(Vector {}, screen) * density
  pen.translate(origin.x, origin.y)
  pen.scale(camera.scale * density, camera.scale * density)
}
