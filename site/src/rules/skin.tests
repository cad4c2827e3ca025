import random

const middle = Vector { x: 240.0, y: 240.0 }

fn room() -> Floor { Floor(List.filled(10, Text(".........."))) }

fn key_at(x: F64, angle: F64) -> Pose { Pose { center: middle + Vector { x }, angle } }

test "the skin holds a key until any part of it would touch" {
  skin = Skin.around(middle)

  // The radius is 104. The key reaches 46 ahead, and 13 to each side of a spine that's 66 long.
  expect skin.holds(key_at(57.0, 0.0)) and not skin.holds(key_at(59.0, 0.0))
  expect skin.holds(key_at(57.0, pi)) and not skin.holds(key_at(59.0, pi))
  expect skin.holds(key_at(84.0, pi / 2.0)) and not skin.holds(key_at(86.0, pi / 2.0))
  expect not skin.holds(key_at(200.0, 0.0)) and not skin.holds(key_at(-200.0, 0.0))
}

// The model adds up the angles that the skin's edges make, as seen from the point.
fn winds_round(skin: Skin, point: Vector) -> Bool {
  var turned = 0.0
  for i, from in skin.points { turned += (from - point).angle_to(skin.point(i + 1) - point) }

  turned.abs() > pi
}

test "a jagged skin surrounds the points that it winds round" (radii: [u8; 9], x: i8, y: i8) {
  points = List.filled_by(9, i => Vector.toward(tau * F64(i) / 9.0) * (F64(radii[i]) + 1.0))
  skin = Skin { points, surges: [] }
  point = Vector { x: F64(x) + 0.37, y: F64(y) + 0.21 }
  expect skin.surrounds(point) == winds_round(skin, point)
}

// A round skin about the origin, whose top reaches down in a thin fold to the given point.
fn folded_to(end: Vector) -> Skin {
  var points = copy Skin.around(Vector {}).points
  points[54] = end
  Skin { points, surges: [] }
}

const level_key = Pose { center: Vector {}, angle: 0.0 }

test "a fold that cuts across the middle of the key doesn't hold it, though both ends are inside" {
  skin = folded_to(Vector { x: each(-16.0, -4.0, 0.0, 12.0), y: 40.0 })
  expect skin.surrounds(level_key.tip()) and skin.surrounds(level_key.bow())
  expect not skin.holds(level_key)
}

test "a fold can't nick the key's side anywhere along it" {
  x = F64(each(-33..=33))
  expect folded_to(Vector { x, y: -13.1 }).holds(level_key)
  expect not folded_to(Vector { x, y: -12.9 }).holds(level_key)
}

test "a skin that has lost a point to a bad sum holds nothing" {
  expect not folded_to(Vector { x: (-1.0).sqrt(), y: -104.0 }).holds(level_key)
}

// The model walks round the skin in steps of under half a pixel, in the key's own frame, and finds
// how close it comes to the spine.
fn clearance(skin: Skin, pose: Pose) -> F64 {
  (cos, sin) = (pose.angle.cos(), pose.angle.sin())
  var least = 1e9
  for i, from in skin.points {
    to = skin.points[(i + 1) % skin.points.size]
    steps = (from.distance_to(to) * 2.0).to_int_clamped(0, 10_000) + 1
    for step in 0..steps {
      offset = from + (to - from) * (F64(step) / F64(steps)) - pose.center
      past_end = max((offset.x * cos + offset.y * sin).abs() - 33.0, 0.0)
      least = min(least, past_end.hypot(offset.y * cos - offset.x * sin))
    }
  }

  least
}

test "a jagged skin holds the key just when it winds round it, and stays 13 pixels from its spine" {
  var dice = random.new(each(0..4)), held = 0
  for _ in 0..500 {
    reach = List.filled_by(24, _ => if dice.below(8) == 0 { 50.0 * dice.float() } else { 90.0 })
    points = List.filled_by(24, i => Vector.toward(tau * F64(i) / 24.0) * (reach[i] + 5.0))
    skin = Skin { points, surges: [] }
    center = Vector.toward(tau * dice.float()) * (150.0 * dice.float() * dice.float())
    pose = Pose { center, angle: tau * dice.float() }

    // The model's steps can make the clearance seem a little more than it is, and never less.
    room_left = clearance(skin, pose) - 13.0
    if 0.0 <= room_left < 0.003 { continue }
    expect skin.holds(pose) == (winds_round(skin, center) and room_left > 0.0)
    if skin.holds(pose) { held += 1 }
  }

  expect held > 25
}

test "pressed into a corner, the skin stays out of the walls and keeps most of its volume" {
  floor = room()
  var skin = Skin.around(middle)
  for tick in 0..400 {
    heart = middle.mix(Vector { x: 60.0, y: 60.0 }, min(F64(tick) / 200.0, 1.0))
    skin.ooze(floor, heart, F64(tick) / 60.0)
  }

  expect skin.points.all(point => point.x >= 0.0 and point.y >= 0.0)
  expect skin.surrounds(Vector { x: 60.0, y: 3.0 }) and not skin.surrounds(middle)
  expect 0.8 < skin.area() / resting_area < 1.05
}

test "the skin stretches over a key that leans on it" {
  var skin = Skin.around(middle)
  skin.stretch_over(key_at(62.0, 0.0))
  expect skin.holds(key_at(62.0, 0.0))
}
