import math { pi }
import random
import ./belly { Belly }
import ./dungeons
import ./game { Game, rig }
import ./helpers {
  about_to_poke, any_helm, at_lock, east, hall, heading, keepings, north, run, slant, two_rooms,
}
import ./pilot
import ./smell { Smell }
import ./swimming { Helm, Stroke, Turn }

const press = Helm { squares_up: true }

// From 0 up to 360, clockwise from east.
fn degrees(game: Game) -> F64 { game.pose().angle.to_degrees().floor_mod(360.0) }

fn resting_at(angle_in_degrees: F64) -> Game {
  var game = hall("#.........S.........#")
  rig(edit game, belly: Belly(game.heart(), angle_in_degrees.to_radians()))
  game
}

test "the key snaps about its middle to the nearest of east, south, west and north, with no poke" {
  (from, to) = each(
    (44.0, 0.0),
    (45.0, 90.0),
    (200.0, 180.0),
    (226.0, 270.0),
    (315.0, 0.0),
    (-45.0, 0.0),
    (1180.0, 90.0),
    (270.0, 270.0),
  )
  var game = resting_at(from), unpressed = resting_at(from)
  expect game.advance(press) == [:squared] and unpressed.advance(Helm {}).is_empty()
  expect degrees(game) == to and game.pose().center == unpressed.pose().center
}

test "after any number of turns either way, halfway goes clockwise, and just short of it doesn't" {
  quarters = each(-41..=41)
  (past, gained) = each((45.0, 1), (44.999, 0))
  var game = resting_at(90.0 * F64(quarters) + past)
  _ = game.advance(press)
  expect degrees(game) == 90.0 * F64((quarters + gained).floor_mod(4))
}

test "a turning key snaps to what was nearest at the press, loses its spin, and then turns afresh" {
  var game = resting_at(1.0)
  _ = run(edit game, Helm { turn: :right }, 16)
  expect 41.0 < degrees(game) < 45.0

  // It would have passed halfway in this tick.
  var unpressed = copy game
  _ = unpressed.advance(Helm { turn: :right })
  expect degrees(unpressed) > 45.0

  expect game.advance(Helm { turn: :right, squares_up: true }) == [:squared]
  expect degrees(game) == 0.0
  (turn, turned) = each((Turn.straight, 0.0), (Turn.right, 0.8))
  expect game.advance(Helm { turn }).is_empty() and degrees(game).is_near(turned, 0.01)
}

test "a paddling key keeps its speed through a snap, and goes on the way that it now faces" {
  var game = resting_at(30.0)
  _ = run(edit game, Helm { stroke: :forward }, 10)
  var unpressed = copy game
  _ = game.advance(Helm { stroke: :forward, squares_up: true })
  _ = unpressed.advance(Helm { stroke: :forward })
  expect game.belly.key.velocity == unpressed.belly.key.velocity
  expect game.pose().center == unpressed.pose().center

  _ = run(edit game, Helm { stroke: :forward }, 15)
  expect game.belly.key.velocity.angle().abs() < 0.1
}

test "a snap that swings the tip onto the skin and a jar pokes and cracks only if it's paddling" {
  var game = about_to_poke()
  _ = run(edit game, Helm { turn: :right }, 14)
  _ = run(edit game, Helm {}, 8)
  expect 40.0 < degrees(game) < 45.0
  rig(edit game, smells: [Smell(game.floor, :ham, game.pose().center + east * 60.0, :sealed)])
  expect not game.smells[0].is_jar_at_tip(game.pose())

  stroke = each(Stroke.drift, Stroke.backward, Stroke.forward)
  events = game.advance(Helm { stroke, squares_up: true })
  expect game.belly.key.skin_at_tip(game.belly.slime.skin) is not none
  expect game.smells[0].place.distance_to(game.pose().tip()) < 24.0
  if stroke == :forward {
    expect events is [:squared, :poked(_), :cracked(_)]
  } else {
    expect events == [:squared] and keepings(game) == [:sealed]
  }
}

test "a key that's too slanted for a lock is let in once it has been squared up" {
  var game = at_lock([:tall; 4])
  rig(edit game, belly: Belly(Vector { x: 202.0, y: 92.0 }, (-52.0).to_radians()))
  expect game.advance(Helm {}) == [:refused(game.locks[0])] and game.rebuff()?.reason == :slanted
  expect game.advance(press) == [:squared, :unlocked(game.locks[0])]
  expect game.advance(press).is_empty()
}

test "squaring up leaves a jammed key jammed, until it has been turned past halfway" {
  var game = two_rooms()
  rig(edit game, belly: Belly(game.heart(), north.angle()))
  _ = run(edit game, Helm {}, 600)
  expect run(edit game, press, 60).all(event => event == :squared) and game.jam is not none

  pilot.steer(edit game, _ => Helm { turn: :right }, it => slant(it) < 44.0)
  _ = game.advance(press)
  expect degrees(game) == 0.0 and game.jam is none
  expect run(edit game, Helm {}, 200).is_empty() and game.pose().center.x > 430.0
}

// Tries a press on every third tick of random play, and goes on from one in twelve of them.
fn square_up_all_over(take game: Game, edit dice: random.Rng, seconds: F64) {
  compass = [east, north * -1.0, east * -1.0, north]
  var helm = Helm {}
  while game.fate is :swallowed and game.seconds() < seconds {
    if dice.below(12) == 0 { helm = any_helm(edit dice) }
    nearest = compass.max_by(way => way.dot(game.pose().facing())) else east
    var pressed = copy game
    expect pressed.advance(Helm { ..helm, squares_up: true }).count(it => it == :squared) == 1
    expect pressed.pose().facing().distance_to(nearest) < 1e-15 and pressed.belly.key.spin == 0.0
    expect pressed.pose().beads().all(bead => game.floor.eject(bead, 13.0) == bead)

    // At a keyhole it's the tip that stays. Otherwise only a wall shifts the key, and by no more
    // than an end of its spine has swung.
    tip = game.pose().tip()
    is_docking = game.locks.any(lock => lock.is_at_mouth(tip) and lock.inward == nearest)
    expect not game.advance(helm).has(:squared)
    shift = pressed.pose().center.distance_to(game.pose().center)
    around = compass.map(way => game.pose().center + way * 10.0)
    is_by_wall = around.any(it => game.floor.eject(it, 44.0) != it)
    if is_docking {
      expect pressed.pose().tip().distance_to(tip) < 1e-9
    } else {
      expect shift <= if is_by_wall { 26.0 } else { 0.0 }
    }

    // The skin ripples all the time, so it stands still only if a tick was refused.
    if dice.below(12) == 0 { game = pressed }
    for _ in 0..2 {
      before = copy game.belly.slime.skin.points
      _ = game.advance(helm)
      expect game.fate is not :swallowed or game.belly.slime.skin.points != before
    }
  }
}

test "anywhere in any dungeon, a press squares the key at once, clear of the walls" {
  set_time_limit(120s)
  number = each(0..dungeons.all.size)
  var dice = random.new(number)
  square_up_all_over(Game(dungeons.all[number]), edit dice, 40.0)
}

test "in a gap, a press squares a key that's trailing in the slime's tail, clear of the walls" {
  set_time_limit(120s)
  var game = two_rooms(), dice = random.new(each(0..16))
  pilot.steer(edit game, _ => Helm { stroke: :backward }, it => it.heart().x > 330.0)
  square_up_all_over(game, edit dice, 15.0)
}

// Drifts up to The Pantry's lock, turns left for a while, and paddles until it's told off.
fn slanting_in_pantry(turning_ticks: Int) -> Game {
  var game = Game(dungeons.all[0])
  _ = run(edit game, Helm {}, 500) + run(edit game, Helm { turn: :left }, turning_ticks)
  pilot.steer(edit game, _ => Helm { stroke: :forward }, it => it.rebuff() is not none)
  expect game.rebuff()?.reason == :slanted
  game
}

test "told that 41 degrees is too slanted, a key that squares up is let in on that tick" {
  var game = slanting_in_pantry(40)
  expect game.ticks == 567 and degrees(game).is_near(270.0 - 41.0, 0.5)
  _ = run(edit game, Helm { stroke: :forward }, each(0, 12))
  expect game.advance(Helm { stroke: :forward, squares_up: true })
    == [:squared, :unlocked(game.locks[0])]
}

test "at 53 degrees it turns about its middle to face along the wall, and the lock stays shut" {
  var game = slanting_in_pantry(44)
  expect game.ticks == 582 and degrees(game).is_near(270.0 - 53.0, 0.5)
  var unpressed = copy game
  _ = unpressed.advance(Helm { stroke: :forward })
  expect game.advance(Helm { stroke: :forward, squares_up: true }) == [:squared]
  expect degrees(game) == 180.0 and game.pose().center == unpressed.pose().center
}

test "with the wrong teeth, a key squares up with its tip still at the keyhole, and is refused" {
  var game = Game(dungeons.all[3])
  lock = game.locks[0]
  way = Vector.toward((270.0 + each(-40.0, 40.0)).to_radians())
  rig(edit game, belly: Belly(lock.mouth - way * 58.0, way.angle()))
  _ = game.advance(Helm {})
  expect lock.is_at_mouth(game.pose().tip()) and (degrees(game) - 270.0).abs().is_near(40.0, 1.0)

  expect game.advance(press) == [:squared]
  expect degrees(game) == 270.0 and lock.is_at_mouth(game.pose().tip())
  expect game.belly.slime.skin.holds(game.pose())
  expect game.fate == :swallowed and game.rebuff()?.reason == :wrong_teeth
}

// Tries a press with the right teeth and the wrong ones, and returns whether it was at the keyhole.
fn square_up_by(lock: Lock, game: Game, helm: Helm) -> Bool {
  (tip, pressing) = (game.pose().tip(), Helm { ..helm, squares_up: true })
  is_docking = lock.is_at_mouth(tip) and game.pose().facing().angle_to(lock.inward).abs() < pi / 4.0
  var wrong = copy game
  expect wrong.advance(pressing).count(it => it == :squared) == 1
  if not is_docking {
    // Any other snap is just as it would be with no lock there.
    var lockless = copy game
    rig(edit lockless, locks: [])
    _ = lockless.advance(pressing)
    expect wrong.pose() == lockless.pose()
    return false
  }

  expect wrong.pose().tip().distance_to(tip) < 1e-9
  expect wrong.pose().facing().distance_to(lock.inward) < 1e-15
  expect wrong.pose().beads().all(bead => game.floor.eject(bead, 13.0) == bead)
  expect wrong.fate == :swallowed and wrong.rebuff() is not none

  // The skin ripples all the time, so it stands still only if a tick was refused.
  for _ in 0..3 {
    before = copy wrong.belly.slime.skin.points
    _ = wrong.advance(helm)
    expect wrong.belly.slime.skin.points != before
  }

  var right = copy game
  rig(edit right, teeth: lock.teeth)
  expect right.advance(pressing).has(:unlocked(lock))
  true
}

test "at any keyhole, a press from within 45 degrees leaves the tip there, and the right key is in" {
  set_time_limit(120s)
  number = each(0..dungeons.all.size)
  var start = Game(dungeons.all[number]), dice = random.new(number)
  rig(edit start, teeth: [:short; 4])
  for lock in start.locks {
    var dockings = 0
    for _ in 0..16 {
      var game = copy start
      porch = lock.mouth - lock.inward * 105.0 + lock.inward.across() * (dice.float() - 0.5) * 60.0
      rig(edit game, belly: Belly(porch, lock.inward.angle()))

      // The slime stays by the door, or drags the key past it.
      bait = lock.mouth - lock.inward * 45.0 + lock.inward.across() * (dice.float() - 0.5) * 200.0
      rig(edit game, smells: [Smell(game.floor, :cheese, bait, :loose)], rats: [])
      way = Vector.toward(lock.inward.angle() + (dice.float() - 0.5) * 2.4)
      for tick in 0..120 {
        is_near = game.pose().tip().distance_to(lock.mouth) < 25.0
        helm = if is_near { heading(game, way) } else { pilot.aim_at(game, lock.mouth) }
        if is_near and tick % 3 == 0 and square_up_by(lock, game, helm) { dockings += 1 }
        _ = game.advance(helm)
      }
    }

    expect dockings >= 20
  }
}
