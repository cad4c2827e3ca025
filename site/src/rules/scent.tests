import random
import ./helpers { middle_of }

// A wall hangs down between two arms of a room, and the cell at the far right is sealed off.
fn horseshoe() -> Floor {
  Floor(["#######", "#.#.#.#", "#.#.###", "#...###", "#######"])
}

test "a smell goes round a wall, and has half its strength after six tiles" {
  floor = horseshoe()
  scent = Scent(floor, middle_of(1, 1))
  expect scent.strength_at(floor, middle_of(1, 1), 1000) == 1000
  expect scent.strength_at(floor, middle_of(3, 1), 1000) == 500
  expect scent.strength_at(floor, middle_of(5, 1), 1000) == 0
}

test "the trail leads round the wall, even where that's away from the source" {
  floor = horseshoe()
  scent = Scent(floor, middle_of(1, 1))
  expected = [(3, 2), (3, 3), (2, 3), (1, 3), (1, 2), (1, 1)].map(((x, y)) => middle_of(x, y))
  expect scent.trail(floor, middle_of(3, 1)) == expected
  expect scent.bearing(floor, middle_of(3, 1)) == Vector { y: 1.0 }
  expect scent.trail(floor, middle_of(5, 1)).is_empty()
}

test "in the open, a smell takes the diagonal" {
  floor = Floor(["....", "....", "....", "...."])
  expect Scent(floor, middle_of(0, 0)).strength_at(floor, middle_of(3, 3), 1020) == 600
}

// The model goes over the whole floor again and again, until it finds no shorter way.
fn tenths_of_tiles(floor: Floor, source: Cell) -> Map<Cell, Int> {
  var known = Map.of([source], cell => (cell, 0))
  loop {
    before = copy known
    for cell, distance in before {
      for next in floor.cells() {
        (across, down) = ((next.column - cell.column).abs(), (next.row - cell.row).abs())
        passed = [next, Cell { ..cell, row: next.row }, Cell { ..next, row: cell.row }]
        if max(across, down) != 1 or passed.any(it => not floor.is_open(it)) { continue }
        length = distance + if across == down { 14 } else { 10 }
        known[next] = min(known.get(next) else length, length)
      }
    }

    if known == before { return known }
  }
}

test "on any floor, a smell is as strong as the shortest way allows, and its trail is that way" {
  var dice = random.new(each(0..40))
  rows = List.filled_by(
    8,
    _ => List.filled_by(8, _ => Text(if dice.below(5) == 0 { "#" } else { "." })).join(""),
  )
  floor = Floor(rows)
  open = floor.cells().filter(cell => floor.is_open(cell))
  source = open[dice.below(open.size)]
  (scent, model) = (Scent(floor, source.center()), tenths_of_tiles(floor, source))
  for cell in open {
    strength = scent.strength_at(floor, cell.center(), 1_000_000)
    trail = scent.trail(floor, cell.center())
    if model.get(cell) is some(distance) {
      expect strength == 60_000_000 / (60 + distance)
      expect tenths_along([cell.center()] + trail) == distance
      expect (trail.last() else cell.center()) == source.center()
    } else {
      expect strength == 0 and trail.is_empty()
    }
  }
}

fn tenths_along(stops: [Vector]) -> Int {
  var total = 0.0
  for i in 1..stops.size { total += (stops[i - 1].distance_to(stops[i]) / 4.8).round() }

  total.to_int_clamped(0, 10_000)
}
