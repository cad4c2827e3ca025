// Specks that drift in the slime's currents, and so show them.
import browser
import math { tau }
import random
import ../rules/slime { Slime }
import ../rules/vector { Vector }
import ./ink { Pen }

const mote_count = 44
const lifetime_ticks = 200

data Mote { place: Vector, size: F64, age: Int }

pub type Motes { all: List<Mote> = [], dice: random.Rng = random.new(3) }

pub fn Motes.new() -> Motes { Motes {} }

pub fn Motes.advance(edit self, slime: Slime) {
  for edit mote in @all {
    mote.place += slime.current_at(mote.place)
    mote.age += 1
  }

  @all.retain(mote => mote.age < lifetime_ticks and slime.skin.surrounds(mote.place))
  if @all.size < mote_count {
    offset = Vector.toward(@dice.float() * tau) * (@dice.float().sqrt() * 95.0)
    mote = Mote {
      place: slime.heart + offset,
      size: 1.0 + @dice.float() * 2.0,
      age: @dice.below(60),
    }

    if slime.skin.surrounds(mote.place) { @all.push(mote) }
  }
}

// Each has a tail, which shows how it's moving within the slime.
pub fn Motes.draw(self, pen: Pen, slime: Slime) {
  for mote in @all {
    life = F64(mote.age) / F64(lifetime_ticks)
    tail = mote.place - (slime.current_at(mote.place) - slime.velocity) * 30.0
    alpha = 4.0 * life * (1.0 - life)
    ink.line(pen, [tail, mote.place], mote.size * 1.2, "rgb(210 255 190 / {alpha * 0.22})")
    ink.disc(pen, mote.place, mote.size, "rgb(225 255 205 / {alpha * 0.55})")
  }
}
