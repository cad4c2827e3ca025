// Two rooms, with a gap between them at column 3 of row 2.
fn rooms() -> Floor {
  Floor(["#######", "#..#..#", "#.....#", "#..#..#", "#######"])
}

fn at(x: F64, y: F64) -> Vector { Vector { x, y } }

expect rooms().gaps() == [Gap { center: at(168.0, 120.0), axis: at(1.0, 0.0) }]
expect not rooms().is_open(Cell { column: -1, row: 2 })

test "a wall pushes a disc straight out, even at a seam between its tiles" {
  expect rooms().eject(at(52.0, 97.0), 10.0) == at(58.0, 97.0)
  expect rooms().eject(at(100.0, 100.0), 10.0) == at(100.0, 100.0)
}

test "a point that has sunk into a wall comes out by the nearest face" {
  expect rooms().eject(at(44.0, 120.0), 10.0).distance_to(at(58.0, 120.0)) < 0.1
}

test "a corner pushes a disc diagonally" {
  expect rooms().eject(at(141.0, 100.0), 10.0).distance_to(at(138.0, 104.0)) < 0.001
}

test "the way through a gap is clear only for a disc that fits it" {
  expect rooms().is_clear(at(100.0, 120.0), at(240.0, 120.0), 23.0)
  expect not rooms().is_clear(at(100.0, 120.0), at(240.0, 120.0), 25.0)
  expect not rooms().is_clear(at(100.0, 70.0), at(240.0, 70.0), 1.0)
}
