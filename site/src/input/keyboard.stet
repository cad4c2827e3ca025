// The keyboard: what each key does, from its going down to its coming up.
import browser
import widgets/shortcuts { Command }
import ../session
import ../sound
import ./controls { Control }

type Role = steers(Control) | squares_up | may_be_shortcut

// The letters that steer go by their place, so that they form a cluster in any layout.
table role_of(code: Str) -> Role {
  "ArrowLeft" or "KeyA"  => :steers(:left)
  "ArrowRight" or "KeyD" => :steers(:right)
  "ArrowUp" or "KeyW"    => :steers(:forward)
  "ArrowDown" or "KeyS"  => :steers(:backward)
  "Space"                => :squares_up
  else                   => :may_be_shortcut
}

type Shortcut = restart | pause | mute

const commands = [
  Command { id: Shortcut.restart, label: "Restart", keys: "r" },
  Command { id: Shortcut.pause, label: "Pause", keys: "p" },
  Command { id: Shortcut.pause, label: "Pause", keys: "escape" },
  Command { id: Shortcut.mute, label: "Mute", keys: "m" },
]

var listener = shortcuts.Listener()

// The steering keys that are down, by their codes, since two can hold the same control.
var down = Map<Text, Control>()

pub live held = @down.values()

// Once Space has been down during play, it presses no button until it has been let go.
var is_space_from_play = false

// A tooltip keeps Escape from the page's elements, and a card keeps every key, so they're heard on
// their way in.
task hear_keys {
  window.on_keydown(event => press(event), capture: true)
  window.on_keyup(event => release(event), capture: true)
  window.on_keydown(_ => sound.wake(), capture: true)

  // A key that's let go in another window is never reported, so leaving lets go of them all.
  window.on_blur(_ => @down = Map())
}

fn press(event: KeyboardEvent) {
  match role_of(event.code) {
    :steers(control) => steer(event, control)
    :squares_up => square_up(event)
    :may_be_shortcut => run_shortcut(event)
  }
}

fn release(event: KeyboardEvent) {
  match role_of(event.code) {
    :steers(_) => _ = @down.swap_remove(event.code)
    // It's as Space comes up that a browser presses the button that has the focus.
    :squares_up => if @is_space_from_play or is_in_play() { event.prevent_default() }
    :may_be_shortcut => {}
  }
}

fn is_in_play() -> Bool { session.phase is :ready | :playing }

fn is_for_browser(event: KeyboardEvent) -> Bool {
  event.ctrl_key or event.meta_key or event.alt_key
}

fn steer(event: KeyboardEvent, control: Control) {
  if is_for_browser(event) { return }

  // The arrows still scroll the menu and the cards.
  if is_in_play() { event.prevent_default() }
  @down[event.code] = control

  // A key that's still down from the last attempt doesn't start the next.
  if not event.repeat { session.wake() }
}

fn square_up(event: KeyboardEvent) {
  @is_space_from_play = is_in_play() or (event.repeat and @is_space_from_play)
  if not @is_space_from_play or is_for_browser(event) { return }
  event.prevent_default()
  if not event.repeat { session.square_up() }
}

fn run_shortcut(event: KeyboardEvent) {
  if session.phase == :title { return }
  shortcut = @listener.press(chord_of(event), commands) else return

  // This also keeps a browser from taking Escape as a request to close a card.
  event.prevent_default()
  if event.repeat { return }
  match shortcut {
    :mute => sound.toggle()
    :restart => session.restart()
    :pause => if session.phase == :paused { session.play() } else { session.pause() }
  }
}

// The key, and what's held with it. In a pause nothing counts as held with Escape, so that it
// closes the card as it would any dialog.
fn chord_of(event: KeyboardEvent) -> KeyEvent {
  key = latin_key(event)
  if session.phase == :paused and key == "Escape" { return KeyEvent { key } }
  KeyEvent {
    key,
    shift: event.shift_key,
    ctrl: event.ctrl_key,
    alt: event.alt_key,
    meta: event.meta_key,
  }
}

// A key goes by what it types, or by its place if that's a letter of another alphabet.
fn latin_key(event: KeyboardEvent) -> Text {
  other_letter = RegExp(`^(?![\p{Script=Latin}\p{Script=Common}])\p{Alphabetic}$`, "u")
  if other_letter.test(event.key) and event.code.strip_prefix("Key") is some(letter) {
    return letter.lower_ascii()
  }

  event.key
}
