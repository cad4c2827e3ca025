// The rule of locks: one opens only for a key with exactly its teeth, entering tip first.
import ./key { Pose, Teeth }
import ./vector { Vector }

// How far to the side of a keyhole, and how far in front of it, an end of the key is caught.
pub const mouth_width = 17.0
pub const mouth_depth = 13.0

// How much deeper than its bow the tip has to be. That allows for about 32 degrees of slant.
const least_lead = 78.0

// The mouth is on the face of a wall, and `inward` is the unit vector into that wall.
pub data Lock { mouth: Vector, inward: Vector, teeth: Teeth }

pub type Refusal = wrong_teeth | bow_first | slanted
pub type Answer = untouched | refuses(Refusal) | opens

// How far past the face of the wall a point is. It's negative in front of the lock.
pub fn Lock.depth_of(self, point: Vector) -> F64 { (point - @mouth).dot(@inward) }

pub fn Lock.is_at_mouth(self, point: Vector) -> Bool {
  sideways = (point - @mouth).cross(@inward)
  @depth_of(point).abs() <= mouth_depth and sideways.abs() <= mouth_width
}

pub fn Lock.is_lined_up(self, pose: Pose) -> Bool {
  claim if result { @depth_of(pose.tip()) > @depth_of(pose.bow()) }

  @depth_of(pose.tip()) - @depth_of(pose.bow()) >= least_lead
}

// Whether the key's tip is at the keyhole, and squaring up would face it into the lock. Both ways
// are points of the compass, so their dot product is 1, 0 or -1, give or take rounding. A half is
// midway between facing in and facing along the wall.
pub fn Lock.catches_tip(self, pose: Pose) -> Bool {
  @is_at_mouth(pose.tip()) and Vector.toward(pose.nearest_square()).dot(@inward) > 0.5
}

pub fn Lock.answer(self, pose: Pose, teeth: Teeth) -> Answer {
  spec is_entering = @is_at_mouth(pose.tip()) and @is_lined_up(pose)
  claim (result == :opens) == (is_entering and teeth == @teeth)

  // No near miss gets in: neither a key that's one tooth off, nor one that arrives backward.
  claim if any i in 0..4 { teeth[i] != @teeth[i] } { result != :opens }
  claim if @depth_of(pose.bow()) >= @depth_of(pose.tip()) { result != :opens }

  if not @is_at_mouth(pose.tip()) {
    return if @is_at_mouth(pose.bow()) { :refuses(:bow_first) } else { :untouched }
  }

  if teeth != @teeth { return :refuses(:wrong_teeth) }
  if @is_lined_up(pose) { :opens } else { :refuses(:slanted) }
}
