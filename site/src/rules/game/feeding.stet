// Eating. The slime eats only what it came for.
part of game

fn Game.feed(edit self, edit events: List<Event>) {
  proved require @fate is :swallowed

  claim if @is_flinching() { identical(@smells, old @smells) }
  claim is_all_accounted_for(@smells, old @smells, none)
  claim identical(self, Game { ..old self, smells: @smells })
  claim tells_of_win(events) == old tells_of_win(events)

  // It takes one bite of the smell that it's following, once it's there and if that's loose, and
  // touches no other.
  spec before = old @smells
  claim if old @urge() is :follow(index)
      and @is_over(before[index])
      and before[index].keeping == :loose {
    bitten = Smell { ..before[index], bites_left: before[index].bites_left - 1 }
    if bitten.bites_left == 0 {
      identical(@smells, before[..index] + before[index + 1..])
    } else {
      identical(@smells, before[..index] + [bitten] + before[index + 1..])
    }
  } else {
    identical(@smells, before)
  }

  prove accounts_for(@smells, before, before.size, none)
  index = @meal() else return
  @smells[index].bites_left -= 1
  if @smells[index].bites_left == 0 { events.push(:ate(@smells.remove(index).place)) }
  prove accounts_for(
    @smells,
    before,
    if @smells.size < before.size { index } else { before.size },
    none,
  )
}

// Which of the smells the slime is eating. It can't get a bite of what a rat is carrying.
pub fn Game.meal(self) -> Int? {
  :follow(index) = @urge() else return none
  if @smells[index].keeping != :loose { return none }
  if @heart().distance_to(@smells[index].place) < bite_range { index } else { none }
}
