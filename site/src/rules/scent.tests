// A wall hangs down between two arms of a room, and the cell at the far right is sealed off.
fn horseshoe() -> Floor {
  Floor(["#######", "#.#.#.#", "#.#.###", "#...###", "#######"])
}

fn middle_of(column: Int, row: Int) -> Vector { Cell { column, row }.center() }

test "a smell goes round a wall, and has half its strength after six tiles" {
  floor = horseshoe()
  scent = Scent(floor, middle_of(1, 1))
  expect scent.strength_at(floor, middle_of(1, 1), 1000) == 1000
  expect scent.strength_at(floor, middle_of(3, 1), 1000) == 500
  expect scent.strength_at(floor, middle_of(5, 1), 1000) == 0
}

test "the trail leads round the wall, even where that's away from the source" {
  floor = horseshoe()
  scent = Scent(floor, middle_of(1, 1))
  expected = [(3, 2), (3, 3), (2, 3), (1, 3), (1, 2), (1, 1)].map(((x, y)) => middle_of(x, y))
  expect scent.trail(floor, middle_of(3, 1)) == expected
  expect scent.bearing(floor, middle_of(3, 1)) == Vector { y: 1.0 }
  expect scent.trail(floor, middle_of(5, 1)).is_empty()
}

test "in the open, a smell takes the diagonal" {
  floor = Floor(["....", "....", "....", "...."])
  expect Scent(floor, middle_of(0, 0)).strength_at(floor, middle_of(3, 3), 1020) == 600
}
