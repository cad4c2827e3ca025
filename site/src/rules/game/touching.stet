// What the key can touch: the anvils, which recut it, and the gem.
part of game

// The key has to come this close to an anvil or a gem.
const touch_range = 16.0

spec fn Game.is_on_anvil(self, position: Int, tooth: Tooth) -> Bool {
  any anvil in @anvils {
    anvil.cut.position == position
      and anvil.cut.tooth == tooth
      and @pose().touches(anvil.place, touch_range)
  }
}

spec fn Game.is_cut_only_by_anvils(self, before: Teeth) -> Bool {
  every i in 0..4 { @teeth[i] == before[i] or @is_on_anvil(i, @teeth[i]) }
}

// If the key is on this anvil, the tooth has its cut, or that of another anvil that the key is on.
spec fn Game.has_been_cut_by(self, anvil: Anvil) -> Bool {
  position = anvil.cut.position
  not @pose().touches(anvil.place, touch_range) or @is_on_anvil(position, @teeth[position])
}

spec fn Game.has_touched_things(self, gem: Vector?) -> Bool {
  is_taken = gem is some(place) and @pose().touches(place, touch_range)
  identical(@gem, if is_taken { none } else { gem })
    and every anvil in @anvils { @has_been_cut_by(anvil) }
}

// It's the key that has to touch an anvil or a gem. The slime just slides over them.
fn Game.touch_things(edit self, edit events: List<Event>) {
  require @fate is :swallowed

  claim @has_touched_things(old @gem) and @is_cut_only_by_anvils(old @teeth)
  claim identical(self, Game { ..old self, teeth: @teeth, gem: @gem })
  claim tells_of_win(events) == old tells_of_win(events)

  pose = @pose()
  for at, anvil in @anvils {
    invariant every done in @anvils[..at] { @has_been_cut_by(done) }

    if pose.touches(anvil.place, touch_range) and @teeth[anvil.cut.position] != anvil.cut.tooth {
      @teeth[anvil.cut.position] = anvil.cut.tooth
      events.push(:recut(anvil))
    }
  }

  if @gem is some(place) and pose.touches(place, touch_range) {
    events.push(:took_gem(place))
    @gem = none
  }
}
