// A button and a switch that answer a tap wherever the other fingers are. A browser makes no click
// of a tap if another finger was down at any time during it, so those taps are spotted here.
import browser
import ../rules/vector { Vector }

pub view Button(on.press, children: view(), ...button) {
  <button ... on.click={on.press()} on.touchend={if takes_tap(event.handle) { on.press() }}>
    children()
  </button>
}

pub view Switch(is_on: Bool, on.press, children: view()) {
  <label on.touchend={if takes_tap(event.handle) { on.press() }}>
    <input type="checkbox" role="switch" checked={is_on} on.change={on.press()}/>
    children()
  </label>
}

// A finger that strays further than this many pixels is sliding, and not tapping.
const tap_range = 10.0

data Finger { start: Vector, has_slid: Bool = false, has_had_company: Bool = false }

// Each is filed under its touch's identifier, and is kept until the next finger lands.
var fingers = Map<Int, Finger>()

task follow_fingers {
  window.on_touchstart(event => note_landing(event), capture: true, passive: true)
  window.on_touchmove(event => note_move(event), capture: true, passive: true)
}

fn note_landing(event: TouchEvent) {
  @fingers.retain((id, _) => event.touches.any(touch => touch.identifier == id))
  for touch in event.changed_touches {
    @fingers[touch.identifier] = Finger { start: place_of(touch) }
  }

  if event.touches.size > 1 {
    for _, edit finger in @fingers { finger.has_had_company = true }
  }
}

fn note_move(event: TouchEvent) {
  for touch in event.changed_touches {
    edit finger = @fingers.get(touch.identifier) else continue
    if place_of(touch).distance_to(finger.start) > tap_range { finger.has_slid = true }
  }
}

// It's on the screen and not in the page, which moves along with a finger that pans or pinches it.
fn place_of(touch: Touch) -> Vector { Vector { x: touch.screen_x, y: touch.screen_y } }

// For a control's `on.touchend`. Returns true for a tap that the control has to answer by itself.
// The browser is left to click only for a lone finger that's still on the control.
fn takes_tap(handle: EventHandle) -> Bool {
  event = browser.event_of(handle)?.as<TouchEvent>() else panic("a touchend is a touch event")
  control = event.current_target?.as<Node>() else panic("a control is an element")
  touch = event.changed_touches.first_where(it => control.contains(it.target.as<Node>()))
    else return false
  finger = @fingers.get(touch.identifier) else return false
  is_on = control.contains(document.element_from_point(touch.client_x, touch.client_y))
  if (finger.has_had_company or not is_on) and event.cancelable { event.prevent_default() }
  finger.has_had_company and is_on and not finger.has_slid
}

// The card that was up when the latest pointer landed.
var card_at_landing: Element? = none

// A browser clicks whatever is under a finger as it lifts, even a card that has come up meanwhile.
task drop_stray_clicks {
  window.on_pointerdown(_ => @card_at_landing = open_card(), capture: true)
  window.on_click(event => drop_if_stray(event), capture: true)
}

fn open_card() -> Element? { document.query_selector("dialog[open]") }

fn drop_if_stray(click: browser.PointerEvent) {
  if click.pointer_type != "touch" or open_card() == @card_at_landing { return }
  click.prevent_default()
  click.stop_propagation()
}
