// The shape of the player: a brass key.
import math { pi }
import ./vector { Vector }

// From the middle of the key to its tip, or to the far edge of its bow.
pub const half_length = 46.0

// The key fits in a capsule: everything within `girth` of a line that's called its spine.
pub const girth = 13.0
pub const half_spine = half_length - girth

pub type Tooth = short | middle | tall

// A pattern of teeth, read from the bow to the tip.
pub type Teeth = [Tooth; 4]

// What an anvil does: it makes one tooth of a pattern a given height.
pub data Cut { position: Int, tooth: Tooth } where 0 <= position < 4

// East, south, west and north.
const square_angles = [0.0, pi / 2.0, pi, pi * 1.5]

pub data Pose { center: Vector, angle: F64 }

pub fn Pose.facing(self) -> Vector { Vector.toward(@angle) }

// The point on the key's axis that's this far from its middle, toward the tip.
pub fn Pose.along(self, distance: F64) -> Vector { @center + @facing() * distance }

pub fn Pose.tip(self) -> Vector { @along(half_length) }
pub fn Pose.bow(self) -> Vector { @along(-half_length) }

// The angle of east, south, west or north, whichever is nearest, and clockwise from halfway.
pub fn Pose.nearest_square(self) -> F64 {
  claim [0.0, pi / 2.0, pi, pi * 1.5].has(result)

  // Radians are rounded, so an angle that's meant to be halfway can fall a hair short.
  quarters =
    (@angle / (pi / 2.0) + 1e-9).round_half_ceiling().to_int() else panic("an angle is finite")
  square_angles[quarters.floor_mod(4)]
}

// Points along the spine. Their circles of radius `girth` cover the key, but for slivers between
// them that are under a pixel deep.
pub fn Pose.beads(self) -> List<Vector> {
  facing = @facing()
  List.filled_by(9, i => @center + facing * (half_spine * F64(i - 4) / 4.0))
}

// Whether the key overlaps a disc.
pub fn Pose.touches(self, place: Vector, radius: F64) -> Bool {
  place.distance_to_segment(@along(-half_spine), @along(half_spine)) < girth + radius
}
