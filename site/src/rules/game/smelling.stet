// What the slime smells, and where that makes it want to go.
part of game

// How strong each smell is where the slime is.
pub fn Game.strengths(self) -> List<Size> {
  // Sealed food has no smell, and the rest smells the same whether or not a rat has it.
  claim result.size == @smells.size and every i, smell in @smells {
    unsealed = smell.scent.strength_at(@floor, @heart(), smell.lure.potency)
    result[i] == if smell.keeping == :sealed { 0 } else { unsealed }
  }

  @smells.map(smell => smell.strength_at(@floor, @heart()))
}

pub fn Game.urge(self) -> Urge {
  claim urge.obeys(result, @strengths(), @last_poke)
  claim if result is :follow(index) { @smells[index].keeping != :sealed }

  urge.choose(@strengths(), @last_poke)
}

// The smell that the slime is following.
pub fn Game.craving(self) -> read Smell? {
  :follow(index) = @urge() else return none
  @smells[index]
}

// The smell that it's following, or that it would be if it weren't flinching.
pub fn Game.strongest_smell(self) -> read Smell? {
  :follow(index) = urge.choose(@strengths(), none) else return none
  @smells[index]
}

// The velocity that the slime is trying for.
fn Game.wanted_velocity(self) -> Vector {
  match @urge() {
    :rest => Vector {}
    :flee(away) => {
      worn_off = F64(@last_poke?.ticks_ago else 0) / F64(flinch_ticks)
      away * (flinch_speed * (1.0 - 0.8 * worn_off))
    }
    :follow(index) => {
      smell = @smells[index]
      eagerness = min(@heart().distance_to(smell.place) / bite_range, 1.0)
      smell.scent.bearing(@floor, @heart()) * (crawl_speed * eagerness)
    }
  }
}
