import ../helpers { at_lock, heading, north, run, swim }
import ../pilot

test "the right key opens the lock, and then the game stands still" {
  var game = at_lock([:tall; 4])
  expect swim(edit game, north) == [:unlocked(game.locks[0])]
  ticks = game.ticks
  expect run(edit game, Helm { turn: :left }, 10).is_empty() and game.ticks == ticks
}

test "a lock refuses the wrong teeth, and pressing on it doesn't poke the slime" {
  var game = at_lock([:tall, :tall, :tall, :middle])
  for _ in 0..3 { expect swim(edit game, north) == [:refused(game.locks[0])] }

  expect game.rebuff()?.reason == :wrong_teeth and game.fate == :swallowed
}

test "a lock refuses the right key if it backs in" {
  var game = at_lock([:tall; 4])
  expect swim(edit game, north * -1.0, stroke: :backward) == [:refused(game.locks[0])]
  expect game.rebuff()?.reason == :bow_first and game.fate == :swallowed
}

test "the right key is let in if it only coasts into the keyhole" {
  var game = at_lock([:tall; 4])
  lock = game.locks[0]
  pilot.steer(edit game, it => heading(it, north), it => lock.depth_of(it.pose().tip()) > -17.0)
  expect game.fate == :swallowed
  expect run(edit game, Helm {}, 10) == [:unlocked(lock)]
}

test "a lock refuses the right key at a slant, and lets it in once it has straightened up" {
  var game = at_lock([:tall; 4])
  game.belly = Belly(Vector { x: 186.0, y: 92.0 }, (-50.0).to_radians())
  expect game.advance(Helm {}) == [:refused(game.locks[0])] and game.rebuff()?.reason == :slanted
  expect run(edit game, Helm { turn: :left }, 10) == [:unlocked(game.locks[0])]
}

test "a lock in any wall is entered from the floor beside it, and takes only its own teeth" {
  map: List<Text> = ["###1###", "#.....#", "#.....#", "2..S..3", "#.....#", "#.....#", "#######"]
  patterns: List<Teeth> = [[:short; 4], [:middle; 4], [:tall; 4]]
  (door, fitting) = (each(0..3), each(0..3))
  var game = Game(Plan { name: "Test", hint: "", teeth: patterns[fitting], locks: patterns, map })
  (x, y) = [(168.0, 48.0), (48.0, 168.0), (288.0, 168.0)][door]
  lock = game.locks[door]
  expect lock.mouth == Vector { x, y } and lock.inward == (lock.mouth - game.heart()) / 120.0

  game.belly = Belly(lock.mouth - lock.inward * 105.0, lock.inward.angle())
  expected: Event = if door == fitting { :unlocked(lock) } else { :refused(lock) }
  expect swim(edit game, lock.inward) == [expected]
}

test "a lock rattles for a second after it has refused the key" {
  var game = at_lock([:short; 4])
  expect swim(edit game, north) is [:refused(_)]
  expect run(edit game, Helm { stroke: :backward }, 59).is_empty() and game.rebuff() is not none
  expect run(edit game, Helm {}, 1).is_empty() and game.rebuff() is none
}
