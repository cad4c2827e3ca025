// The creature: a heart that crawls, a skin that follows it, and the currents between them.
import ./floor { Floor }
import ./skin { Skin, resting_radius }
import ./vector { Vector }

// Speeds are in pixels a tick.
pub const crawl_speed = 0.72
pub const flinch_speed = 2.3

// The heart is never closer to a wall than this.
const heart_radius = 20.0

// How fast the jelly rolls, as a fraction of the slime's own speed.
const roll = 0.5

pub data Slime { heart: Vector, velocity: Vector = Vector {}, skin: Skin }

pub fn Slime.new(heart: Vector) -> Slime { Slime { heart, skin: Skin.around(heart) } }

// Moves the heart on by a tick, as its velocity eases toward the one that it wants.
pub fn Slime.crawl(edit self, floor: Floor, wanted: Vector) {
  // A wall may steer the heart but not slow it, or it could never enter a gap.
  shove = floor.crowding(@heart)
  forward = wanted.unit()
  steer = (shove - forward * shove.dot(forward)) * 0.04

  intended = @velocity.mix(wanted + steer.limited_to(crawl_speed), 0.14)
  next = floor.eject(@heart + intended, heart_radius)
  @velocity = next - @heart
  @heart = next
}

// How the jelly moves at a point. Besides going along with the slime, it rolls forward down the
// middle and back along the sides, as it does in an amoeba.
pub fn Slime.current_at(self, point: Vector) -> Vector {
  offset = ((point - @heart) / resting_radius).limited_to(1.0)
  forward = @velocity.unit()
  (ahead, aside) = (offset.dot(forward), offset.dot(forward.across()))
  along = 1.0 - ahead * ahead - 3.0 * aside * aside
  rolling = forward * along + forward.across() * (2.0 * ahead * aside)
  @velocity + rolling * (roll * min(@velocity.length(), crawl_speed))
}
