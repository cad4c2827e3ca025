// The bar above the dungeon.
import icons { Icon }
import widgets/tooltips
import ./badge { KeyBadge }
import ./input/taps { Button }
import ./narration
import ./session
import ./sound

pub view Heading() {
  <header class="bar">
    <Button
      class="ghost icon"
      aria-label="All dungeons"
      data-tip="All dungeons"
      on.press={session.leave()}
    >
      <Icon name={icons.layout_grid}/>
    </Button>
    <h1><span class="numeral">{session.dungeon + 1}</span>{session.plan.name}</h1>
    <div class="yours">
      <span class="wide-only">"You"</span><KeyBadge label="Your teeth" teeth={session.game.teeth}/>
    </div>
    <p class="clock">{narration.clock(session.game.ticks)}</p>
    <Button
      class="ghost icon"
      aria-label="Restart"
      data-tip="Restart"
      data-tip-keys="R"
      on.press={session.restart()}
    >
      <Icon name={icons.rotate_ccw}/>
    </Button>
    <Button
      class="ghost icon wide-only"
      aria-label="Mute"
      aria-pressed={sound.is_muted}
      data-tip="Mute"
      data-tip-keys="M"
      on.press={sound.toggle()}
    >
      <Icon name={if sound.is_muted { icons.volume_x } else { icons.volume_2 }}/>
    </Button>
    <Button
      class="ghost icon"
      aria-label="Pause"
      data-tip="Pause"
      data-tip-keys="P"
      disabled={session.phase == :ready}
      on.press={session.pause()}
    >
      <Icon name={icons.pause}/>
    </Button>
  </header>
  <tooltips.Tooltips/>
}
