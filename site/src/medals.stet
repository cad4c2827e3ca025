// How medals are shown.
import icons { Icon }
import ./progress
import ./rules/plan { Plan }
import ./rules/records { Medal, Record }

fn icon_for(medal: Medal) -> icons.Drawing {
  match medal {
    :door => icons.key_round
    :gem => icons.gem
    :speed => icons.timer
  }
}

fn feat(medal: Medal, plan: Plan) -> Text {
  match medal {
    :door => "Open the door"
    :gem => "Fetch the gem"
    :speed => "Under {plan.par_seconds} s"
  }
}

// The medals for one win.
pub view Awards(plan: Plan, win: Record) {
  <ul class="awards">
    for medal in Medal.all {
      is_earned = win.earns(medal, plan)
      <li class.earned={is_earned}>
        <Icon name={icon_for(medal)}/>
        <span>{feat(medal, plan)}</span>
        <small>
          if is_earned {
            "Done"
          } else if progress.records.has_medal(medal, plan) {
            "Done before"
          } else {
            "Not yet"
          }
        </small>
      </li>
    }
  </ul>
}

// The medals that have been earned in a dungeon so far.
pub view Ribbon(plan: Plan) {
  earned = Medal.all.filter(medal => progress.records.has_medal(medal, plan))
  label = if earned.is_empty() { "none" } else { earned.map(medal => medal.name).join(", ") }

  <span class="ribbon" role="img" aria-label="Medals: {label}">
    for medal in Medal.all {
      <Icon name={icon_for(medal)} class.earned={earned.has(medal)}/>
    }
  </span>
}
