import ../helpers { about_to_poke, east, hall, north, run, swim }
import ../pilot
import ../swimming { Stroke }

test "a poke sends the slime the other way, and then it goes back to its smell" {
  var game = hall("#.........S.......c.#")
  direction = each(north, north * -1.0, Vector { x: 1.0 })
  expect swim(edit game, direction) is [:poked(_)]

  before = game.heart()
  _ = run(edit game, Helm {}, 74)
  expect (game.heart() - before).dot(direction) < -70.0
  expect game.urge() is :flee(_)

  _ = run(edit game, Helm {}, 1)
  expect game.urge() == :follow(0)
}

test "backing into the skin isn't a poke" {
  var game = hall("#.........S.........#")
  expect run(edit game, Helm { stroke: :backward }, 300).is_empty()
}

test "a slime flinches away from the poked spot, even if the key struck it at a slant" {
  var game = hall("#.........S.........#")
  direction = each(north, north * -1.0)
  pilot.steer(edit game, _ => Helm { stroke: :backward }, it => it.pose().center.x < 504.0 - 40.0)
  [:poked(spot)] = swim(edit game, direction) else panic("the key pokes the skin")
  expect game.belly.slime.skin.points.has(spot) and spot.distance_to(game.pose().tip()) < 16.0

  start = game.heart()
  expect (spot - start).angle_to(game.pose().facing()).abs() > 0.3
  _ = run(edit game, Helm {}, 20)
  expect (game.heart() - start).angle_to(start - spot).abs() < 0.01
}

test "the skin is numb for 32 ticks after a poke, and then a new one starts the flinch afresh" {
  var game = about_to_poke()
  age: Size = each(1, 31, 32, 74)
  game.last_poke = Poke { ticks_ago: age - 1, spot: Vector {}, away: Vector {} }
  is_felt = game.advance(Helm { stroke: :forward }) is [:poked(_)]
  expect is_felt == (age >= 32)
  expect game.last_poke?.ticks_ago == if is_felt { 0 } else { age }
}

test "a key that reaches the skin isn't poking it unless it's still paddling" {
  var game = about_to_poke()
  expect run(edit game, Helm {}, 2).is_empty()
  expect game.advance(Helm { stroke: each(Stroke.drift, Stroke.backward) }).is_empty()
  expect game.belly.key.skin_at_tip(game.belly.slime.skin) is not none and game.last_poke is none
}

test "the skin is numb for 52 pixels round a keyhole, and no further" {
  var game = about_to_poke()
  var lockless = copy game
  [:poked(spot)] = lockless.advance(Helm { stroke: :forward }) else panic("the key pokes the skin")

  (distance, is_felt) = each((51.0, false), (53.0, true))
  game.locks = [Lock { mouth: spot + east * distance, inward: east, teeth: [:short; 4] }]
  expect (game.advance(Helm { stroke: :forward }) is [:poked(_)]) == is_felt
}

test "a flinch starts at well over twice a crawl, and slows as it wears off" {
  var game = about_to_poke()
  expect game.advance(Helm { stroke: :forward }) is [:poked(_)]
  expect game.belly.key.velocity.x < 0.0
  _ = run(edit game, Helm {}, 20)
  expect game.belly.slime.velocity.x < -2.0 * crawl_speed
  _ = run(edit game, Helm {}, 54)
  expect -crawl_speed < game.belly.slime.velocity.x < 0.0
}
