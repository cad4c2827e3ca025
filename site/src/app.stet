// The Key Inside the Slime: a game in which you're a key that a slime has swallowed.
import ./controls
import ./stage { Stage }

fn press(event: KeyEvent) {
  if event.ctrl or event.meta or event.alt { return }
  control = controls.control_for(event.code) else return
  event.prevent_default()
  controls.hold(event.code, control)
}

view Page() {
  <main on.keydown={press(event)} on.keyup={controls.release(event.code)}>
    <Stage/>
  </main>
}
