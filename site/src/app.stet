// The Key Inside the Slime: a game in which you're a key that a slime has swallowed.
import widgets/shortcuts { Command }
import ./cards { PauseCard, ResultCard }
import ./controls
import ./heading { Heading }
import ./narration
import ./pads { Pads }
import ./session
import ./sound
import ./stage { Stage }
import ./title { Title }

type Shortcut = restart | pause | mute

const commands = [
  Command { id: Shortcut.restart, label: "Restart", keys: "r" },
  Command { id: Shortcut.pause, label: "Pause", keys: "p" },
  Command { id: Shortcut.pause, label: "Pause", keys: "escape" },
  Command { id: Shortcut.mute, label: "Mute", keys: "m" },
]

var listener = shortcuts.Listener()

fn press(event: KeyEvent) {
  if session.phase == :title { return }
  control = controls.control_for(event.code) else return run_shortcut(event)
  if event.ctrl or event.meta or event.alt { return }
  event.prevent_default()

  // A key that's still down from the last attempt doesn't start the next.
  if not event.repeat or session.phase == :playing { session.take_hold(event.code, control) }
}

fn run_shortcut(event: KeyEvent) {
  shortcut = @listener.press(event, commands) else return
  if event.repeat { return }
  match shortcut {
    :mute => sound.toggle()
    :restart => session.restart()
    :pause => if session.phase == :paused { session.play() } else { session.pause() }
  }
}

view Page() {
  <main tabindex="-1" on.keydown={press(event)} on.keyup={controls.release(event.code)}>
    if session.phase == :title { <Title/> } else { <Dungeon/> }
  </main>
}

view Dungeon() {
  <div class="dungeon">
    <Heading/>
    <div class="stage">
      <Stage key={session.dungeon}/>
      <Advice/>
    </div>
    <div class="hint">
      <p>{session.plan.hint}</p>
      if session.phase == :ready {
        <button class="primary" autofocus on.click={session.play()}>"Wake the slime"</button>
      }
    </div>
    <Pads/>
  </div>
  if session.phase == :paused { <PauseCard on.key={run_shortcut(value)}/> }
  if session.phase == :over { <ResultCard on.key={run_shortcut(value)}/> }
}

// It keeps to the half of the dungeon that the slime isn't in.
view Advice() {
  live is_low = session.game.heart().y < session.game.floor.size().y / 2.0

  <div class="advice" class.low={@is_low} role="status">
    if narration.advice(session.game) is some(advice) { <p>{advice}</p> }
  </div>
}
