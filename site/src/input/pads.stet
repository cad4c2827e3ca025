// Buttons to hold or tap, for a screen that has no keyboard. All that happens to a finger on one of
// them is in this file, from its landing to its lifting.
import browser
import icons { Icon }
import ../session
import ./controls { Control }
import ./keyboard

// Square up holds no control. It's by the turning thumb, so that the other can go on paddling.
table Pad   | label: Str   | icon: icons.Drawing | control: Control? {
  left      | "Turn left"  | icons.undo_2        | :left
  right     | "Turn right" | icons.redo_2        | :right
  square_up | "Square up"  | icons.crosshair     | none
  backward  | "Back up"    | icons.chevron_down  | :backward
  forward   | "Paddle"     | icons.chevrons_up   | :forward
}

// A finger on a pad, or a mouse. It has no pointer if it landed while the browser was panning.
data Finger { control: Control, button: Node, pointer: Int? }

var fingers: List<Finger> = []

pub live held = @fingers.map(finger => finger.control)

// While a browser is panning with one finger, it sends only touch events for the others.
var is_panning = false

task notice_panning {
  window.on_pointercancel(_ => @is_panning = true, capture: true)
  window.on_pointerdown(_ => @is_panning = false, capture: true)
}

// By the time that a finger lifts, its pad may have gone, or be behind a card.
task hear_lifting {
  window.on_pointerup(event => lift(event), capture: true)
  window.on_pointercancel(event => lift(event), capture: true)
  window.on_touchend(event => lift(event), capture: true, passive: true)
  window.on_touchcancel(event => lift(event), capture: true, passive: true)

  // Leaving the window lets go of everything.
  window.on_blur(_ => @fingers = [])
}

pub view Pads() {
  // Without a pointer, a finger's lifting goes unheard once its pad has gone.
  <div class="pads" on.mount={@fingers.retain(finger => finger.pointer is not none)}>
    for pad in Pad.all {
      <button
        aria-label={pad.label}
        class.held={pad.control is some(it) and (@held.has(it) or keyboard.held.has(it))}
        on.pointerdown={land(pad, event.handle)}
        on.touchstart={if @is_panning { land(pad, event.handle) }}
        // Hearing moves keeps the pointer's events coming here, even if it slides off the button.
        on.pointermove={}
        on.contextmenu={event.prevent_default()}
      >
        <Icon name={pad.icon}/>
      </button>
    }
  </div>
}

// A pad acts as the finger lands, since a browser makes no click while another finger is down.
fn land(pad: Pad, handle: EventHandle) {
  control = pad.control else return session.square_up()
  event = browser.event_of(handle) else panic("a handler has an event")
  button = event.current_target?.as<Node>() else panic("a pad is an element")
  @fingers.push(Finger { control, button, pointer: pointer_of(event) })
  session.wake()
}

// A finger that has no pointer is known only by the pad that it's on.
fn lift(event: Event) {
  (pointer, target) = (pointer_of(event), event.target?.as<Node>())
  @fingers.retain(finger => {
    has_lifted =
      finger.pointer == pointer and (pointer is not none or finger.button.contains(target))
    not has_lifted
  })
}

fn pointer_of(event: Event) -> Int? { event.as<browser.PointerEvent>()?.pointer_id }
