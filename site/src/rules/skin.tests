const middle = Vector { x: 240.0, y: 240.0 }

fn room() -> Floor { Floor(List.filled(10, Text(".........."))) }

fn key_at(x: F64, angle: F64) -> Pose { Pose { center: middle + Vector { x }, angle } }

test "the skin holds a key until any part of it would touch" {
  skin = Skin.around(middle)

  // The radius is 104. The key reaches 46 ahead, and 13 to each side of a spine that's 66 long.
  expect skin.holds(key_at(57.0, 0.0)) and not skin.holds(key_at(59.0, 0.0))
  expect skin.holds(key_at(57.0, pi)) and not skin.holds(key_at(59.0, pi))
  expect skin.holds(key_at(84.0, pi / 2.0)) and not skin.holds(key_at(86.0, pi / 2.0))
  expect not skin.holds(key_at(200.0, 0.0)) and not skin.holds(key_at(-200.0, 0.0))
}

// The model adds up the angles that the skin's edges make, as seen from the point.
fn winds_round(skin: Skin, point: Vector) -> Bool {
  var turned = 0.0
  for i, from in skin.points { turned += (from - point).angle_to(skin.point(i + 1) - point) }

  turned.abs() > pi
}

test "a jagged skin surrounds the points that it winds round" (radii: [u8; 9], x: i8, y: i8) {
  points = List.filled_by(9, i => Vector.toward(tau * F64(i) / 9.0) * (F64(radii[i]) + 1.0))
  skin = Skin { points, surges: [] }
  point = Vector { x: F64(x) + 0.37, y: F64(y) + 0.21 }
  expect skin.surrounds(point) == winds_round(skin, point)
}

test "pressed into a corner, the skin stays out of the walls and keeps most of its volume" {
  floor = room()
  var skin = Skin.around(middle)
  for tick in 0..400 {
    heart = middle.mix(Vector { x: 60.0, y: 60.0 }, min(F64(tick) / 200.0, 1.0))
    skin.ooze(floor, heart, F64(tick) / 60.0)
  }

  expect skin.points.all(point => point.x >= 0.0 and point.y >= 0.0)
  expect skin.surrounds(Vector { x: 60.0, y: 3.0 }) and not skin.surrounds(middle)
  expect 0.8 < skin.area() / resting_area < 1.05
}

test "the skin stretches over a key that leans on it" {
  var skin = Skin.around(middle)
  skin.stretch_over(key_at(62.0, 0.0))
  expect skin.holds(key_at(62.0, 0.0))
}
