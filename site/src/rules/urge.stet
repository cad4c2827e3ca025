// The slime's whole mind: it heads for the strongest smell, unless a recent poke turns it away.
import ./vector { Vector }

// How long a poke counts as recent.
pub const flinch_ticks = 75

// `away` is the unit vector from the spot that was poked toward the middle of the slime.
pub data Poke { ticks_ago: Size, spot: Vector, away: Vector }

// A smell is known by its position in the list of smells.
pub type Urge = flee(away: Vector) | follow(smell: Int) | rest

// A strength of 0 is a smell that doesn't reach the slime.
pub fn choose(strengths: [Size], last_poke: Poke?) -> Urge {
  claim obeys(result, strengths, last_poke)

  // The slime never sits still while there's something to smell.
  claim if result is :rest { strengths.all(strength => strength == 0) }

  if last_poke is some(poke) and poke.ticks_ago < flinch_ticks { return :flee(poke.away) }
  strongest = strengths.max() else return :rest
  if strongest == 0 { return :rest }
  :follow(strengths.find(strongest) else panic("the largest strength is in the list"))
}

pub spec fn obeys(urge: Urge, strengths: [Size], last_poke: Poke?) -> Bool {
  if last_poke is some(poke) and poke.ticks_ago < flinch_ticks {
    identical(urge, Urge.flee(poke.away))
  } else {
    match urge {
      :flee(_) => false
      :follow(smell) => 0 <= smell < strengths.size
        and strengths[smell] > 0
        and every other in strengths { other <= strengths[smell] }
      :rest => every strength in strengths { strength == 0 }
    }
  }
}
