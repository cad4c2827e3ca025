// The bar above the dungeon.
import icons { Icon }
import ./art/brass
import ./narration
import ./rules/key { Teeth }
import ./session
import ./sound

pub view Heading() {
  <header class="bar">
    <button
      class="ghost icon"
      aria-label="All dungeons"
      title="All dungeons"
      on.click={session.leave()}
    >
      <Icon name={icons.layout_grid}/>
    </button>
    <h1><span class="numeral">{session.dungeon + 1}</span>{session.plan.name}</h1>
    <div class="yours">
      <span class="wide-only">"You"</span><KeyBadge teeth={session.game.teeth}/>
    </div>
    <p class="clock">{narration.clock(session.game.ticks)}</p>
    <button
      class="ghost icon"
      aria-label="Restart"
      title="Restart (R)"
      on.click={session.restart()}
    >
      <Icon name={icons.rotate_ccw}/>
    </button>
    <button
      class="ghost icon wide-only"
      aria-label="Mute"
      aria-pressed={sound.is_muted}
      title="Mute (M)"
      on.click={sound.toggle()}
    >
      <Icon name={if sound.is_muted { icons.volume_x } else { icons.volume_2 }}/>
    </button>
    <button class="ghost icon" aria-label="Pause" title="Pause (P)" on.click={session.pause()}>
      <Icon name={icons.pause}/>
    </button>
  </header>
}

// The player's key, lying the same way as those on the doors' signs.
view KeyBadge(teeth: Teeth) {
  <svg viewBox="-47 -13 94 30" role="img" aria-label="Your teeth: {narration.pattern(teeth)}">
    for i, tooth in teeth key i {
      <rect
        x={brass.tooth_x(i)}
        width={brass.tooth_width}
        height={brass.tooth_length(tooth)}
        rx="1.5"
        fill={brass.enamel(tooth)}
      />
    }
    <g fill="none" stroke="#eeb23f" stroke-width="4.5" stroke-linecap="round">
      <circle cx="-34.5" r="7.6"/>
      <path d="M -25 0 H 42 M -20 -4 V 4"/>
    </g>
  </svg>
}
