import ../helpers { about_to_poke, bites_left, east, hall, keepings, north, run, swim }
import ../swimming { Stroke }

test "a jar has no smell until the tick that the tip cracks it, which isn't a poke" {
  var game = hall("#.........S.H...O...#")
  expect game.strengths() == [225, 0] and game.craving()?.lure == :drain
  expect swim(edit game, east) == [:cracked(Vector { x: 600.0, y: 216.0 })]
  expect game.strengths() == [225, 750] and game.craving()?.lure == :ham
  expect game.last_poke is none and bites_left(game) == [1, 300]
}

test "a jar cracks in the middle of a flinch, which lasts its 75 ticks all the same" {
  var game = hall("#.........S.H...O...#")
  game.belly = Belly(game.heart() + east * 23.0, 0.0)
  game.last_poke = Poke { ticks_ago: 29, spot: Vector {}, away: north }
  game.smells[1] = Smell(game.floor, :ham, game.pose().tip() + east * 20.0, :sealed)
  expect game.advance(Helm { stroke: :forward }) is [:cracked(_)]
  expect game.last_poke?.ticks_ago == 30
  expect run(edit game, Helm {}, 44).is_empty() and game.urge() == :flee(north)
  expect run(edit game, Helm {}, 1).is_empty() and game.craving()?.lure == :ham
}

test "one tick can have both a poke and a crack" {
  var game = about_to_poke()
  game.smells = [Smell(game.floor, :ham, game.pose().tip(), :sealed)]
  expect game.advance(Helm { stroke: :forward }) is [:poked(_), :cracked(_)]
}

test "a jar stays sealed and whole as the slime crawls over it, and the tip drifts or backs over" {
  var game = hall("#.........S..H....O.#"), was_under_tip = false
  (jar, stroke) = (game.smells[1].place, each(Stroke.drift, Stroke.backward))
  while game.fate is :swallowed {
    _ = game.advance(Helm { stroke })
    if game.pose().tip().distance_to(jar) < 10.0 { was_under_tip = true }
  }

  expect was_under_tip and keepings(game) == [:loose, :sealed] and bites_left(game) == [1, 300]
}

test "paddling cracks a jar that's within 24 pixels of the tip, and none under the bow or shaft" {
  var game = hall("#.........S.........#")
  (along, is_cracked) =
    each((70.0, true), (71.0, false), (23.0, true), (21.0, false), (0.0, false), (-46.0, false))
  game.smells = [Smell(game.floor, :ham, game.pose().along(along), :sealed)]
  expect (game.advance(Helm { stroke: :forward }) is [:cracked(_)]) == is_cracked
  expect (keepings(game) == [:loose]) == is_cracked
}

test "with only jars about, the slime rests, even on top of one" {
  var game = hall("#.M.C.....S.....H.K.#")
  expect game.smells.map(smell => smell.lure) == [:mushroom, :cheese, :ham, :cake]
  game.smells.push(Smell(game.floor, :cake, game.heart(), :sealed))
  expect run(edit game, Helm {}, 60).is_empty() and game.urge() == :rest
  expect bites_left(game) == [240, 420, 300, 300, 300]
}
