// Squaring up: the key turns all at once to face east, south, west or north.
import ./floor { Floor }
import ./key { Pose, half_length }
import ./lock { Lock }
import ./skin { Skin }
import ./swimming { Swimmer }
import ./vector { Vector }

// In each step of a snap, the key turns no more than a player can turn it in a tick.
const steps = 16

// What the key turns about. A wall can shift its middle, but nothing shifts its tip.
type Pivot = middle | tip(place: Vector)

fn pivot_for(pose: Pose, locks: [Lock]) -> Pivot {
  if locks.any(lock => lock.catches_tip(pose)) { :tip(pose.tip()) } else { :middle }
}

// A snap into a keyhole doesn't swing the tip off it: the key lies straight back from that spot.
pub spec fn is_squared_from(key: Swimmer, pose: Pose, locks: [Lock]) -> Bool {
  way = Vector.toward(pose.nearest_square())
  is_docking = any lock in locks { lock.is_at_mouth(pose.tip()) and way.dot(lock.inward) > 0.5 }
  identical(key.pose.angle, pose.nearest_square())
    and key.spin == 0.0
    and (not is_docking or identical(key.pose.center, pose.tip() - way * half_length))
}

// It goes by how the key lay at the press, so that this tick's drift can't cost it the keyhole.
pub fn square_up(edit key: Swimmer, pressed: Pose, locks: [Lock], edit skin: Skin, floor: Floor) {
  claim is_squared_from(key, pressed, locks) and identical(key.velocity, old key.velocity)

  (angle, pivot) = (pressed.nearest_square(), pivot_for(pressed, locks))
  turn = key.pose.facing().angle_to(Vector.toward(angle))

  // It gets there by small steps, since in one leap an end could jump the skin or land deep in a
  // wall.
  for steps_left in reverse 1..steps {
    step_to(edit key, angle - turn * F64(steps_left) / F64(steps), pivot, edit skin, floor)
  }

  step_to(edit key, angle, pivot, edit skin, floor)
  key.spin = 0.0
}

// Turns the key to an angle, and pushes the skin ahead of it.
fn step_to(edit key: Swimmer, angle: F64, pivot: Pivot, edit skin: Skin, floor: Floor) {
  claim identical(key.pose.angle, angle) and identical(key.velocity, old key.velocity)
  claim if pivot is :tip(place) {
    identical(key.pose.center, place - key.pose.facing() * half_length)
  }

  key.pose.angle = angle
  match pivot {
    :middle => key.slide_off_walls(floor)
    :tip(place) => key.pose.center = place - key.pose.facing() * half_length
  }

  skin.stretch_over(key.pose)
}
