import random
import ./floor { Cell }
import ./game { Game }
import ./pilot
import ./swimming { Helm, Stroke, Turn }

fn start(name: Str) -> Game {
  Game(all.first_where(plan => plan.name == name) else panic("no dungeon is called {name}"))
}

test "in every dungeon, a key that only rides along goes down a drain" {
  var game = Game(all[each(0..all.size)])
  pilot.steer(edit game, it => pilot.ride(it), _ => false)
  expect game.fate is :drained(_)
}

test "the first dungeon is won by waiting for the cheese, and swimming up" {
  var game = start("The Pantry")
  pilot.steer(edit game, _ => Helm {}, it => it.seconds() > 10.0)
  pilot.steer(edit game, it => pilot.dock(it, it.locks[0]), _ => false)
  expect game.fate is :unlocked(_) and game.last_poke is none
}

test "the lock in Mind the Gap can be caught in passing, without a poke" {
  var game = start("Mind the Gap")
  lock = game.locks[0]
  pilot.steer(edit game, it => pilot.ride(it), it => it.heart().distance_to(lock.mouth) < 120.0)
  pilot.steer(edit game, it => pilot.dock(it, lock), _ => false)
  expect game.fate is :unlocked(_) and game.last_poke is none
}

test "the slime can be tickled to the door" {
  var game = start(each("The Pantry", "A Ticklish Matter", "Mind the Gap", "Three Doors"))
  pilot.finish(edit game)
  expect game.fate is :unlocked(_)
}

test "the slime can be tickled past the drains" {
  var game = start("The Sewers")
  for (column, row) in [(8, 9), (17, 3), (23, 7)] {
    pilot.herd_to(edit game, Cell { column, row }.center())
  }

  pilot.finish(edit game)
  expect game.fate is :unlocked(_)
}

test "a slime that only crawls over the plate leaves the gate shut, and never smells the ham" {
  var game = start("The Winch")
  pilot.steer(edit game, it => pilot.ride(it), _ => false)
  expect game.winch?.lift() == 0.0
  expect game.smells.map(smell => smell.lure) == [:drain, :drain, :ham]
  expect game.strengths()[1..] == [0, 0]
}

test "jamming the slime on the plate opens the gate, and then it smells the ham" {
  var game = start("The Winch")
  pilot.open_gate(edit game)
  expect game.jam() is not none and game.urge() == :follow(2)
  pilot.finish(edit game)
  expect game.fate is :unlocked(_)
}

// The skin ripples all the time, so it stands still only if a tick was refused.
test "a player who mashes the keys never freezes the slime, or gets the key into a wall" {
  set_time_limit(120s)
  var game = Game(all[each(0..all.size)]), dice = random.new(each(0..4))
  while game.fate is :swallowed and game.seconds() < 90.0 {
    helm = Helm { turn: Turn.all[dice.below(3)], stroke: Stroke.all[dice.below(3)] }
    for _ in 0..dice.below(60) {
      before = copy game.belly.slime.skin.points
      _ = game.advance(helm)
      if game.fate is not :swallowed { return }
      expect game.belly.slime.skin.points != before
      expect game.pose().beads().all(bead => game.floor.eject(bead, 13.0) == bead)
    }
  }
}
