// The Key Inside the Slime: a game in which you're a key that a slime has swallowed.
import ./cards { PauseCard, ResultCard }
import ./heading { Heading }
import ./input/pads { Pads }
import ./input/taps { Button }
import ./narration
import ./session
import ./stage { Stage }
import ./title { Title }

view Page() {
  <main tabindex="-1">
    if session.phase == :title { <Title/> } else { <Dungeon/> }
  </main>
}

view Dungeon() {
  <div class="dungeon">
    <Heading/>
    <div class="stage"><Stage key={session.dungeon}/></div>
    <div class="hint">
      <p>{session.plan.hint}</p>
      if session.phase == :ready {
        <Button class="primary" autofocus on.press={session.play()}>"Wake the slime"</Button>
      }
      <Advice/>
    </div>
    <Pads/>
  </div>
  if session.phase == :paused { <PauseCard/> }
  if session.phase == :over { <ResultCard/> }
}

// It takes the hint's place, so that it neither covers the dungeon nor moves it.
view Advice() {
  <div class="advice" role="status">
    if narration.advice(session.game) is some(advice) { <p>{advice}</p> }
  </div>
}
