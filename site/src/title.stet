// The first screen, which is also where a dungeon is chosen.
import ./cards { Instructions }
import ./medals { Ribbon }
import ./narration
import ./progress
import ./rules/dungeons
import ./rules/plan { Plan }
import ./rules/records { Medal }
import ./session
import ./stage { Stage }

pub view Title() {
  live next = progress.records.next_up(dungeons.all)
  live medal_count = progress.records.medal_count(dungeons.all)

  <div class="title">
    <div class="stage"><Stage/></div>
    <div class="menu">
      <h1>"The " <em class="key">"Key"</em> " Inside the " <em class="slime">"Slime"</em></h1>
      <p class="pitch">
        "You're a brass key, and you've been swallowed. The slime only wants its dinner. "
        "Tickle it toward the door, and slip into the lock as it oozes by."
      </p>
      <div class="start">
        <button class="primary" autofocus on.click={session.enter(@next)}>
          if @next == 0 { "Play" } else { "Continue" }
        </button>
        <Instructions/>
      </div>
      <header>
        <h2>"Dungeons"</h2>
        <p>"{@medal_count} of {dungeons.all.size * Medal.all.size} medals"</p>
      </header>
      <ol class="dungeons">
        for number, plan in dungeons.all key number {
          <li><Entrance number={number} plan={plan}/></li>
        }
      </ol>
    </div>
  </div>
}

view Entrance(number: Int, plan: Plan) {
  <button class="plain" on.click={session.enter(number)}>
    <span class="numeral">{number + 1}</span>
    <span class="name">{plan.name}</span>
    <Ribbon plan={plan}/>
    if progress.records.by_name.get(plan.name) is some(best) {
      <small class="best">{narration.clock(best.ticks)}</small>
    }
  </button>
}
