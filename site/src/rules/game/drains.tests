import ../helpers { east, hall, run, swim }

test "a slime that flinches onto a drain goes down it" {
  var game = hall("#.......O.S.......k.#")
  expect swim(edit game, east) is [:poked(_)]
  expect run(edit game, Helm {}, 74) == [:drained] and game.urge() is :flee(_)
}

test "a drain takes the slime from 30 pixels away, even on its way to something else" {
  var game = hall("#.........S..O....k.#")
  (gap, is_lost) = each((29.0, true), (31.0, false))
  game.belly = Belly(Vector { x: 648.0, y: 216.0 + gap }, 0.0)
  expect game.craving()?.lure == :cake
  expect (game.advance(Helm {}) == [:drained]) == is_lost
}
