import ../helpers { bites_left, hall, north, run, swim }
import ../pilot

test "the slime crawls right over a mushroom on its way to a cake, and leaves it whole" {
  var game = hall("#.........S.m....k..#")
  pilot.steer(edit game, _ => Helm {}, it => it.heart().distance_to(it.smells[0].place) < 3.0)
  expect game.craving()?.lure == :cake and game.meal() is none
  pilot.steer(edit game, _ => Helm {}, it => it.meal() is not none)
  expect bites_left(game) == [240, 299]
}

test "a poke interrupts a meal, even while the slime is still on it, and the rest is eaten later" {
  var game = hall("#.........Sc........#")
  expect swim(edit game, north) is [:poked(_)]
  left = bites_left(game)
  expect left[0] < 420 and game.heart().distance_to(game.smells[0].place) < 30.0
  expect run(edit game, Helm {}, 74).is_empty() and bites_left(game) == left

  pilot.steer(edit game, _ => Helm {}, it => it.meal() is not none)
  expect run(edit game, Helm {}, left[0] - 2).is_empty()
  expect game.advance(Helm {}) is [:ate(_)] and game.smells.is_empty()
}
