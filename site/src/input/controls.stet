// How what the player is holding steers the key. The keyboard, the pads and the pointer each keep
// track of their own, in the files beside this one.
import ../rules/key { Pose }
import ../rules/swimming { Helm }
import ../rules/vector { Vector }

pub type Control = left | right | forward | backward

// `aim` is the place in the dungeon that a pointer is held on.
pub data Steering { held: List<Control>, aim: Vector? }

// The key swims toward the aim, unless it's there already or a control is held too.
pub fn Steering.helm(self, pose: Pose) -> Helm {
  if @held.is_empty() and @aim is some(place) and place.distance_to(pose.center) > 20.0 {
    return Helm.toward(pose, place - pose.center)
  }

  // Opposite controls cancel out.
  Helm {
    turn: match (@held.has(:left), @held.has(:right)) {
      (true, false) => :left
      (false, true) => :right
      else => :straight
    },
    stroke: match (@held.has(:forward), @held.has(:backward)) {
      (true, false) => :forward
      (false, true) => :backward
      else => :drift
    },
  }
}
