// The Key Inside the Slime: a game in which you're a key that a slime has swallowed.
import browser
import widgets/shortcuts { Command }
import ./cards { PauseCard, ResultCard }
import ./controls
import ./heading { Heading }
import ./narration
import ./pads { Pads }
import ./session
import ./sound
import ./stage { Stage }
import ./title { Title }
import ./touch { Button }

type Shortcut = restart | pause | mute

const commands = [
  Command { id: Shortcut.restart, label: "Restart", keys: "r" },
  Command { id: Shortcut.pause, label: "Pause", keys: "p" },
  Command { id: Shortcut.pause, label: "Pause", keys: "escape" },
  Command { id: Shortcut.mute, label: "Mute", keys: "m" },
]

var listener = shortcuts.Listener()

// Once Space has been down during play, it presses no button until it has been let go.
var is_space_from_play = false

// A tooltip keeps Escape from the page's elements, and a card keeps every key, so they're heard on
// their way in.
task hear_keys {
  window.on_keydown(event => press(event), capture: true)
  window.on_keyup(event => release(event), capture: true)
  window.on_keydown(_ => sound.wake(), capture: true)
}

// To a browser, a mouse counts as it goes down, and a finger as it lifts. A screen reader clicks.
task hear_clicks {
  window.on_pointerdown(_ => sound.wake(), capture: true)
  window.on_pointerup(_ => sound.wake(), capture: true)
  window.on_click(_ => sound.wake(), capture: true)
}

fn press(event: KeyboardEvent) {
  if event.code == "Space" { return press_space(event) }
  control = controls.control_for(event.code) else return run_shortcut(event)
  if is_for_browser(event) { return }

  // The arrows still scroll the menu and the cards.
  if is_in_play() { event.prevent_default() }

  // A key that's still down from the last attempt doesn't start the next.
  if event.repeat {
    controls.hold(event.code, control)
  } else {
    session.take_hold(event.code, control)
  }
}

fn press_space(event: KeyboardEvent) {
  @is_space_from_play = is_in_play() or (event.repeat and @is_space_from_play)
  if not @is_space_from_play or is_for_browser(event) { return }
  event.prevent_default()
  if not event.repeat { session.square_up() }
}

fn release(event: KeyboardEvent) {
  controls.release(event.code)

  // It's as Space comes up that a browser presses the button that has the focus.
  if event.code == "Space" and (@is_space_from_play or is_in_play()) { event.prevent_default() }
}

fn is_in_play() -> Bool { session.phase is :ready | :playing }

fn is_for_browser(event: KeyboardEvent) -> Bool {
  event.ctrl_key or event.meta_key or event.alt_key
}

fn run_shortcut(event: KeyboardEvent) {
  if session.phase == :title { return }
  var chord = KeyEvent {
    key: latin_key(event),
    shift: event.shift_key,
    ctrl: event.ctrl_key,
    alt: event.alt_key,
    meta: event.meta_key,
  }

  // Escape ends a pause whatever is held with it, as it closes any dialog.
  if session.phase == :paused and event.key == "Escape" { chord = KeyEvent { key: event.key } }
  shortcut = @listener.press(chord, commands) else return
  event.prevent_default()
  if event.repeat { return }
  match shortcut {
    :mute => sound.toggle()
    :restart => session.restart()
    :pause => if session.phase == :paused { session.play() } else { session.pause() }
  }
}

// A key goes by what it types, or by its place if that's a letter of another alphabet.
fn latin_key(event: KeyboardEvent) -> Text {
  other_letter = RegExp(`^(?![\p{Script=Latin}\p{Script=Common}])\p{Alphabetic}$`, "u")
  if other_letter.test(event.key) and event.code.strip_prefix("Key") is some(letter) {
    return letter.lower_ascii()
  }

  event.key
}

view Page() {
  <main
    tabindex="-1"
    // By the time that a finger lifts, its pad may have gone, or be behind a card.
    on.pointerup={pads.let_go(event)}
    on.pointercancel={pads.let_go(event)}
  >
    if session.phase == :title { <Title/> } else { <Dungeon/> }
  </main>
}

view Dungeon() {
  <div class="dungeon">
    <Heading/>
    <div class="stage"><Stage key={session.dungeon}/></div>
    <div class="hint">
      <p>{session.plan.hint}</p>
      if session.phase == :ready {
        <Button class="primary" autofocus on.press={session.play()}>"Wake the slime"</Button>
      }
      <Advice/>
    </div>
    <Pads/>
  </div>
  if session.phase == :paused { <PauseCard/> }
  if session.phase == :over { <ResultCard/> }
}

// It takes the hint's place, so that it neither covers the dungeon nor moves it.
view Advice() {
  <div class="advice" role="status">
    if narration.advice(session.game) is some(advice) { <p>{advice}</p> }
  </div>
}
