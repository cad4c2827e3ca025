// Its radius is 104.
const ring = Skin.around(Vector {})

// The front of the key's spine is `distance` along the way, and the key is turned from that way.
fn key_at(way: Vector, distance: F64, degrees: F64) -> Swimmer {
  angle = way.angle() + degrees.to_radians()
  Swimmer { pose: Pose { center: way * distance - Vector.toward(angle) * half_spine, angle } }
}

fn any_way() -> Vector { Vector.toward(each(0.0, 90.0, 180.0, 270.0).to_radians()) }

test "the tip presses on the skin that's just ahead of it, once it's within 5 pixels" {
  way = any_way()

  // The tip is 13 pixels past the front of the spine.
  expect key_at(way, 104.0 - 18.5, 0.0).skin_at_tip(ring) is none
  spot = key_at(way, 104.0 - 17.5, 0.0).skin_at_tip(ring)
  expect spot is some(it) and it.distance_to(way * 104.0) < 0.001
}

test "a key that brushes the skin at more than 53 degrees isn't pressing on it" {
  (way, side) = (any_way(), each(-1.0, 1.0))
  expect key_at(way, 87.0, 52.0 * side).skin_at_tip(ring) is not none
  expect key_at(way, 87.0, each(54.0, 90.0, 180.0) * side).skin_at_tip(ring) is none
}

test "the bow doesn't press on the skin as the tip does" {
  expect key_at(any_way(), 87.0 - 2.0 * half_spine, 180.0).skin_at_tip(ring) is none
}
