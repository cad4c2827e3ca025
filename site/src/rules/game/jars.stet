// Cracking jars, which sets their food loose.
part of game

// How the key is lying, if it's being paddled forward.
spec fn Game.paddled(self, helm: Helm) -> Pose? {
  if helm.stroke == :forward { @pose() } else { none }
}

spec fn cracked_by(pose: Pose, smell: Smell) -> Smell {
  if smell.is_jar_at_tip(pose) { Smell { ..smell, keeping: :loose } } else { smell }
}

fn Game.crack_jars(edit self, edit events: List<Event>) {
  require @fate is :swallowed

  claim @smells.size == old @smells.size
    and every i, smell in old @smells { identical(@smells[i], cracked_by(@pose(), smell)) }
  claim are_unbitten(@smells, old @smells, @pose())
  claim identical(self, Game { ..old self, smells: @smells })
  claim tells_of_win(events) == old tells_of_win(events)

  pose = @pose()
  for at, edit smell in @smells {
    invariant @smells.size == old @smells.size and every i, before in old @smells {
      identical(@smells[i], if i < at { cracked_by(pose, before) } else { before })
    }

    if smell.is_jar_at_tip(pose) {
      smell.keeping = :loose
      events.push(:cracked(smell.place))
    }
  }
}
