// The cards that come up over the dungeon, at a pause or at the end.
import widgets/dialog
import ./badge { KeyBadge }
import ./input/taps { Button, Switch }
import ./medals { Awards }
import ./narration
import ./progress
import ./rules/dungeons
import ./rules/records { Record }
import ./session
import ./sound

// A tap outside the card asks it to close, as does a phone's Back, and neither may end a pause.
// Escape is heard with the other keys, in input/keyboard.stet.
pub view PauseCard() {
  <dialog.Dialog aria-label="Paused" on.close={}>
    <h2>"Paused"</h2>
    <Patterns/>
    <Instructions/>
    <Switch is_on={not sound.is_muted} on.press={sound.toggle()}>"Sound"</Switch>
    <footer>
      <Button class="ghost" on.press={session.leave()}>"Dungeons"</Button>
      <Button on.press={session.restart()}>"Start over"</Button>
      <Button class="primary" autofocus on.press={session.play()}>"Carry on"</Button>
    </footer>
  </dialog.Dialog>
}

// On a small screen a door's sign may be out of sight, so the pause card repeats them all.
view Patterns() {
  <dl class="patterns">
    <dt>"You"</dt>
    <dd><KeyBadge label="Your teeth" teeth={session.game.teeth}/></dd>
    <dt>
      if session.game.locks.size == 1 { "The lock" } else { "The locks" }
    </dt>
    <dd>
      for i, lock in session.game.locks key i {
        <KeyBadge label="Lock {i + 1}" teeth={lock.teeth}/>
      }
    </dd>
  </dl>
}

pub view Instructions() {
  <dl class="instructions">
    <dt><kbd>"←"</kbd><kbd>"→"</kbd></dt>
    <dd>"Turn"</dd>
    <dt><kbd>"↑"</kbd><kbd>"↓"</kbd></dt>
    <dd>"Paddle and back up"</dd>
    <dt><kbd>"Space"</kbd></dt>
    <dd>"Square up"</dd>
    <dt>"Hold"</dt>
    <dd>"Swim to the pointer, or your finger"</dd>
    <dt>"Poke"</dt>
    <dd>"Hit the skin, and it flinches away"</dd>
  </dl>
}

// A browser asks this card to close at a phone's Back, and at Escape with Shift, Ctrl or Alt, which
// is no shortcut. There's nothing left to play behind it, so the dungeon starts over. Escape alone
// is a shortcut, and never gets here.
pub view ResultCard() {
  <dialog.AlertDialog aria-label="Result" on.close={session.restart()}>
    if session.win is some(win) { <Victory win={win}/> } else { <Defeat/> }
  </dialog.AlertDialog>
}

view Victory(win: Record) {
  is_last = session.dungeon == dungeons.all.size - 1

  <h2>
    if is_last { "Free at last!" } else { "Click!" }
  </h2>
  <p>"You opened {session.plan.name} in {narration.clock(win.ticks)}."</p>
  if progress.records.by_name.get(session.plan.name) is some(best) and best.ticks < win.ticks {
    <p>"Your best is {narration.clock(best.ticks)}."</p>
  }
  <Awards plan={session.plan} win={win}/>
  <footer>
    <Button
      class={if is_last { "primary" } else { "ghost" }}
      autofocus={is_last}
      on.press={session.leave()}
    >
      "Dungeons"
    </Button>
    <Button on.press={session.restart()}>"Play again"</Button>
    if not is_last {
      <Button class="primary" autofocus on.press={session.enter(session.dungeon + 1)}>
        "Next dungeon"
      </Button>
    }
  </footer>
}

view Defeat() {
  <h2>"Glug."</h2>
  <p>"The slime went down the drain, and took you with it."</p>
  <p class="muted">"To turn it back, poke the side that's nearest the drain."</p>
  <footer>
    <Button class="ghost" on.press={session.leave()}>"Dungeons"</Button>
    <Button class="primary" autofocus on.press={session.restart()}>"Try again"</Button>
  </footer>
}
