// Buttons to hold or tap, for a screen that has no keyboard.
import icons { Icon }
import ./controls { Control }
import ./session
import ./touch

pub view Pads() {
  <div class="pads">
    <Pad control={:left} label="Turn left" icon={icons.undo_2}/>
    <Pad control={:right} label="Turn right" icon={icons.redo_2}/>
    // It's by the turning thumb, so that the other can go on paddling. It acts as the finger lands,
    // since a browser makes no click of a tap while another finger is down.
    <button
      aria-label="Square up"
      on.pointerdown={session.square_up()}
      on.touchstart={if touch.are_pointers_lost { session.square_up() }}
      on.contextmenu={event.prevent_default()}
    >
      <Icon name={icons.crosshair}/>
    </button>
    <Pad control={:backward} label="Back up" icon={icons.chevron_down}/>
    <Pad control={:forward} label="Paddle" icon={icons.chevrons_up}/>
  </div>
}

pub fn let_go(event: PointerEvent) { controls.release("finger {event.id}") }

view Pad(control: Control, label: Str, icon: icons.Drawing) {
  <button
    aria-label={label}
    class.held={controls.is_held(control)}
    on.pointerdown={session.take_hold("finger {event.id}", control)}
    // Hearing moves keeps the pointer's events coming here, even if it slides off the button.
    on.pointermove={}
    // A finger that has no pointer holds the pad under the pad's own name. Its lifting goes unheard
    // if the pad has gone, so each new pad begins by letting go.
    on.touchstart={if touch.are_pointers_lost { session.take_hold(label, control) }}
    on.touchend={controls.release(label)}
    on.touchcancel={controls.release(label)}
    on.mount={controls.release(label)}
    on.contextmenu={event.prevent_default()}
  >
    <Icon name={icon}/>
  </button>
}
