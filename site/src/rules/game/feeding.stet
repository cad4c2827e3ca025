// Eating, and falling down a drain.
part of game

// The heart has to be this close to eat something, or to fall down it.
const bite_range = 30.0

spec fn Game.is_over(self, smell: Smell) -> Bool { @heart().distance_to(smell.place) < bite_range }

spec fn Game.is_over_drain(self, smells: [Smell]) -> Bool {
  any i in 0..smells.size { smells[i].lure == :drain and @is_over(smells[i]) }
}

// The slime eats only what it came for, but it falls down any drain.
fn Game.feed(edit self, edit events: List<Event>) {
  require @fate is :swallowed

  claim (@fate is :drained(_)) == @is_over_drain(old @smells)
  claim if @is_flinching() { identical(@smells, old @smells) }
  claim any gone in 0..=old @smells.size { accounts_for(@smells, old @smells, gone, none) }
  claim identical(self, Game { ..old self, fate: @fate, smells: @smells })
  claim @fate is not :unlocked(_) and tells_of_win(events) == old tells_of_win(events)

  // It takes one bite of the smell that it's following, once it's there and if that's loose, and
  // touches no other.
  spec before = old @smells
  claim if @fate is :swallowed
      and old @urge() is :follow(index)
      and @is_over(before[index])
      and before[index].keeping == :loose {
    bitten = Smell { ..before[index], bites_left: before[index].bites_left - 1 }
    if bitten.bites_left == 0 {
      identical(@smells, before[..index] + before[index + 1..])
    } else {
      identical(@smells, before[..index] + [bitten] + before[index + 1..])
    }
  } else {
    identical(@smells, before)
  }

  prove accounts_for(@smells, before, before.size, none)
  heart = @heart()
  for smell in @smells {
    if smell.lure == :drain and heart.distance_to(smell.place) < bite_range {
      @fate = :drained(smell.place)
      events.push(:drained)
      return
    }
  }

  index = @meal() else return
  @smells[index].bites_left -= 1
  if @smells[index].bites_left == 0 { events.push(:ate(@smells.remove(index).place)) }
  prove accounts_for(
    @smells,
    before,
    if @smells.size < before.size { index } else { before.size },
    none,
  )
}

// Which of the smells the slime is eating. It can't get a bite of what a rat is carrying.
pub fn Game.meal(self) -> Int? {
  :follow(index) = @urge() else return none
  if @smells[index].keeping != :loose { return none }
  if @heart().distance_to(@smells[index].place) < bite_range { index } else { none }
}
