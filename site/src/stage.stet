// The canvas, and the loop that gives each frame to the camera, the game and the painter.
import browser
import ./art/camera { Camera }
import ./art/framing { Shot, Viewport }
import ./art/painter { Painter }
import ./art/rect { Rect }
import ./input/controls { Steering }
import ./input/keyboard
import ./input/pads
import ./input/pointer
import ./narration
import ./rules/vector { Vector }
import ./session

pub view Stage() {
  <canvas
    role="img"
    aria-label={narration.description(session.game)}
    on.pointerdown={if event.button == 0 { point(event) }}
    on.pointermove={pointer.move(event)}
    on.pointerup={pointer.lift(event)}
    on.pointercancel={pointer.lift(event)}
    on.contextmenu={event.prevent_default()}
    on.mount={await animate(element)}
  ></canvas>
}

fn point(event: PointerEvent) {
  pointer.press(event)
  session.wake()
}

fn animate(canvas: HTMLCanvasElement) {
  painter = Painter.of(canvas, session.plan) else return
  var last_camera: Camera? = none
  var last_frame = await Window.next_frame()
  loop {
    seconds = await session.next_frame(edit last_frame)
    viewport = viewport_of(canvas)

    // The pointer's aim needs the camera before the ticks, and they can then spoil its framing.
    var camera = framing.next_camera(last_camera, session.game, viewport, seconds)
    session.pass_time(seconds, steering(camera, viewport.screen))
    framing.keep_docking_in_view(edit camera, session.game, viewport)
    last_camera = camera

    painter.draw_world(session.game, session.scene, camera, viewport.screen)
    if session.phase is :playing | :paused { painter.draw_markers(session.game, camera, viewport) }
  }
}

fn steering(camera: Camera, screen: Vector) -> Steering {
  Steering {
    held: keyboard.held + pads.held,
    aim: pointer.pixel.map(pixel => camera.to_world(pixel, screen)),
  }
}

fn viewport_of(canvas: HTMLCanvasElement) -> Viewport {
  screen = Vector { x: F64(canvas.client_width), y: F64(canvas.client_height) }
  Viewport { screen, pads: pads_over(canvas), shot: shot() }
}

fn shot() -> Shot {
  if session.phase is :title | :ready { return :preview }
  if window.match_media("(prefers-reduced-motion: reduce)").matches { :steady } else { :lively }
}

// On a phone that's held sideways, the pads float over the picture.
fn pads_over(canvas: HTMLCanvasElement) -> List<Rect> {
  frame = canvas.get_bounding_client_rect()
  var areas = List<Rect>()
  for pad in document.query_selector_all(".pads button") {
    // A pad's box shrinks a little while it's pressed, which mustn't move the picture.
    box = pad.get_bounding_client_rect()
    center = Vector { x: box.x + box.width / 2.0 - frame.x, y: box.y + box.height / 2.0 - frame.y }
    reach = Vector { x: F64(pad.offset_width), y: F64(pad.offset_height) } / 2.0
    areas.push(Rect { center, reach })
  }

  areas
}
