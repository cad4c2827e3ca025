// Losing. The slime falls down any drain that it crosses, whatever it's heading for.
part of game

spec fn Game.is_over_drain(self, smells: [Smell]) -> Bool {
  any i in 0..smells.size { smells[i].lure == :drain and @is_over(smells[i]) }
}

// A tick that doesn't win is the last if it leaves the heart over a drain, even during a flinch.
spec fn Game.has_met_drains(self, smells: [Smell]) -> Bool {
  @fate is :unlocked(_) or (@fate is :drained(_)) == @is_over_drain(smells)
}

fn Game.fall_down_drain(edit self, edit events: List<Event>) {
  require @fate is :swallowed

  claim @has_met_drains(@smells) and @fate is not :unlocked(_)
  claim identical(self, Game { ..old self, fate: @fate })
  claim tells_of_win(events) == old tells_of_win(events)

  heart = @heart()
  for smell in @smells {
    if smell.lure == :drain and heart.distance_to(smell.place) < bite_range {
      @fate = :drained(smell.place)
      events.push(:drained)
      return
    }
  }
}
