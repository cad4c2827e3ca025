// A piece of food or a drain, and where it is.
import ./floor { Floor }
import ./key { Pose }
import ./plan { Lure }
import ./scent { Scent }
import ./vector { Vector }

pub const jar_radius = 24.0

// Each piece of food has just one of these until it's eaten, and a drain is always loose. A rat is
// known by its position in the list of rats.
pub type Keeping = loose | sealed | carried(rat: Int)

pub data Smell { lure: Lure, place: Vector, keeping: Keeping, scent: Scent, bites_left: Int }

pub fn Smell.new(floor: Floor, lure: Lure, place: Vector, keeping: Keeping) -> Smell {
  Smell { lure, place, keeping, scent: Scent(floor, place), bites_left: lure.bites }
}

pub fn Smell.strength_at(self, floor: Floor, point: Vector) -> Size {
  if @keeping == :sealed { 0 } else { @scent.strength_at(floor, point, @lure.potency) }
}

pub fn Smell.move_to(edit self, floor: Floor, place: Vector) {
  proved require @scent.is_fresh(floor, @place)

  @place = place
  @scent.move_to(floor, place)
}

pub fn Smell.is_jar_at_tip(self, pose: Pose) -> Bool {
  @keeping == :sealed and pose.tip().distance_to(@place) < jar_radius
}

// No scent is stale: each has spread from where its source is now, over the floor as it is now.
pub spec fn are_fresh(smells: [Smell], floor: Floor) -> Bool {
  every smell in smells { smell.scent.is_fresh(floor, smell.place) }
}
