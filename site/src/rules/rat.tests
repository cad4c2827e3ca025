import ./floor { Cell }
import ./helpers { middle_of }

fn places(edit rat: Rat, floor: Floor, ticks: Int) -> List<Vector> {
  var visited = List<Vector>()
  for _ in 0..ticks {
    rat.run(floor)
    visited.push(rat.place)
  }

  visited
}

test "a rat runs 54 pixels a second, round its corners to the end of its path and back again" {
  floor = Floor(["....", "###.", "###.", "###."])
  var rat = Rat([middle_of(0, 0), middle_of(3, 0), middle_of(3, 2)])

  // The path is 240 pixels long, which is 266 whole steps.
  out = places(edit rat, floor, 266)
  expect out[59].distance_to(Vector { x: 78.0, y: 24.0 }) < 0.001
  expect out[179].distance_to(Vector { x: 168.0, y: 42.0 }) < 0.001
  expect rat.place.distance_to(middle_of(3, 2)) < 0.9 and rat.facing == Vector { y: 1.0 }

  expect places(edit rat, floor, 266) == out[..265].reversed() + [middle_of(0, 0)]
  expect rat.facing == Vector { x: -1.0 } and places(edit rat, floor, 266) == out
}

test "a rat turns back 18 pixels short of a shut gate, and runs through once it's gone" {
  var floor = Floor(["...#..."]), rat = Rat([middle_of(0, 0), middle_of(6, 0)])
  expect 125.1 < (places(edit rat, floor, 1000).map(it => it.x).max() else 0.0) <= 126.0
  floor.clear(Cell { column: 3, row: 0 })
  expect 311.0 < (places(edit rat, floor, 1000).map(it => it.x).max() else 0.0) <= 312.0
}
