// The Key Inside the Slime: a game in which you're a key that a slime has swallowed.
import ./cards { PauseCard, ResultCard }
import ./heading { Heading }
import ./input/keyboard
import ./narration
import ./pads { Pads }
import ./session
import ./stage { Stage }
import ./title { Title }
import ./touch { Button }

view Page() {
  <main
    tabindex="-1"
    // By the time that a finger lifts, its pad may have gone, or be behind a card.
    on.pointerup={pads.let_go(event)}
    on.pointercancel={pads.let_go(event)}
  >
    if session.phase == :title { <Title/> } else { <Dungeon/> }
  </main>
}

view Dungeon() {
  <div class="dungeon">
    <Heading/>
    <div class="stage"><Stage key={session.dungeon}/></div>
    <div class="hint">
      <p>{session.plan.hint}</p>
      if session.phase == :ready {
        <Button class="primary" autofocus on.press={session.play()}>"Wake the slime"</Button>
      }
      <Advice/>
    </div>
    <Pads/>
  </div>
  if session.phase == :paused { <PauseCard/> }
  if session.phase == :over { <ResultCard/> }
}

// It takes the hint's place, so that it neither covers the dungeon nor moves it.
view Advice() {
  <div class="advice" role="status">
    if narration.advice(session.game) is some(advice) { <p>{advice}</p> }
  </div>
}
