import ./key { half_length }

const pattern: Teeth = [:tall, :short, :middle, :short]

// It's in a wall to the east.
const door = Lock {
  mouth: Vector { x: 500.0, y: 200.0 },
  inward: Vector { x: 1.0 },
  teeth: pattern,
}

fn with_tip_at(x: F64, y: F64, degrees: F64) -> Pose {
  angle = degrees.to_radians()
  Pose { center: Vector { x, y } - Vector.toward(angle) * half_length, angle }
}

test "of all patterns, only the lock's own opens it" (teeth: Teeth) {
  expected: Answer = if teeth == pattern { :opens } else { :refuses(:wrong_teeth) }
  expect door.answer(with_tip_at(495.0, 200.0, 0.0), teeth) == expected
}

test "the same teeth in reverse are the wrong teeth" {
  reversed: Teeth = [:short, :middle, :short, :tall]
  expect door.answer(with_tip_at(495.0, 200.0, 0.0), reversed) == :refuses(:wrong_teeth)
}

test "the right key may slant by 30 degrees, but not by 35" {
  side = each(-1.0, 1.0)
  expect door.answer(with_tip_at(495.0, 200.0, 30.0 * side), pattern) == :opens
  expect door.answer(with_tip_at(495.0, 200.0, 35.0 * side), pattern) == :refuses(:slanted)
}

test "the right key doesn't open it bow first" {
  backward = with_tip_at(495.0 - 2.0 * half_length, 200.0, 180.0)
  expect door.answer(backward, pattern) == :refuses(:bow_first)
}

test "a key that's beside the keyhole, short of it or past it doesn't touch it" {
  (x, y) = each((495.0, 218.0), (495.0, 182.0), (486.0, 200.0), (514.0, 200.0))
  expect door.answer(with_tip_at(x, y, 0.0), pattern) == :untouched
}

// The model works in the lock's own terms, and knows the key's length and the limits by itself.
test "in any wall, a lock opens for a tip within 17 by 13 pixels, at up to 32 degrees" {
  wall = each(0.0, 90.0, 180.0, 270.0)
  inward = Vector.toward(wall.to_radians())
  lock = Lock { ..door, inward }
  for slant in [-180.0, -148.0, -90.0, -32.5, -31.5, 0.0, 31.5, 32.5, 90.0, 148.0] {
    for depth in [-92.0, -13.5, -12.5, 0.0, 12.5, 13.5, 92.0] {
      for aside in [-17.5, -16.5, 0.0, 16.5, 17.5] {
        tip = lock.mouth + inward * depth + inward.across() * aside
        angle = (wall + slant).to_radians()
        pose = Pose { center: tip - Vector { x: angle.cos(), y: angle.sin() } * 46.0, angle }
        is_entering = slant.abs() < 32.0 and depth.abs() < 13.0 and aside.abs() < 17.0
        expect (lock.answer(pose, pattern) == :opens) == is_entering
      }
    }
  }
}
