// A stand-in for a player. It has only the player's controls.
import ./game { Game }
import ./lock { Lock }
import ./plan { Lure }
import ./scent { Scent }
import ./swimming { Helm }
import ./vector { Vector }

// Lets the slime go its own way, with the key lined up so that it doesn't jam.
pub fn ride(game: Game) -> Helm {
  gap = game.gaps.first_where(it => it.center.distance_to(game.pose().center) < 130.0)
  axis = gap?.axis else return Helm {}
  line = if game.pose().facing().dot(axis) < 0.0 { axis * -1.0 } else { axis }
  Helm { turn: Helm.toward(game.pose(), line).turn }
}

// Points the key south, which is crosswise to every gap that has a plate in it.
pub fn lie_crosswise(game: Game) -> Helm {
  Helm { turn: Helm.toward(game.pose(), Vector { y: 1.0 }).turn }
}

pub fn open_gate(edit game: Game) {
  plate = game.winch?.plate else panic("this dungeon has no gate")
  steer(edit game, it => ride(it), it => it.heart().distance_to(plate) < 190.0)
  steer(edit game, it => lie_crosswise(it), it => it.winch?.is_open() == true)
}

// Pokes the slime from behind, to drive it along a scent.
pub fn herd(game: Game, way: Scent) -> Helm {
  if game.jam is not none { return ride(game) }
  backward = way.bearing(game.floor, game.heart()) * -1.0
  aim_at(game, game.heart() + backward * 105.0)
}

pub fn aim_at(game: Game, place: Vector) -> Helm {
  Helm.toward(game.pose(), place - game.pose().center)
}

// Keeps the key north of the heart and level, clear of a rat that runs east or west under it. It
// gets there by backing up, which is never a poke.
pub fn dodge(game: Game) -> Helm {
  is_clear = game.pose().center.y < game.heart().y - 45.0
  helm = Helm.toward(game.pose(), if is_clear { Vector { x: 1.0 } } else { Vector { y: 1.0 } })
  Helm { ..helm, stroke: if helm.stroke == :forward and not is_clear { :backward } else { :drift } }
}

// Gets in front of a keyhole, and then swims at it.
pub fn dock(game: Game, lock: Lock) -> Helm {
  offset = game.pose().center - lock.mouth
  is_in_front = offset.cross(lock.inward).abs() < -offset.dot(lock.inward) * 0.6
  aim_at(game, if is_in_front { lock.mouth } else { lock.mouth - lock.inward * 90.0 })
}

// The pilot gives up after two minutes.
fn is_on(game: Game) -> Bool { game.fate is :swallowed and game.seconds() < 120.0 }

pub fn steer(edit game: Game, helm: fn(Game) -> Helm, is_done: fn(Game) -> Bool) {
  while is_on(game) and not is_done(game) { _ = game.advance(helm(game)) }
}

pub fn herd_to(edit game: Game, place: Vector, within: F64 = 70.0) {
  way = Scent(game.floor, place)
  steer(edit game, it => herd(it, way), it => it.heart().distance_to(place) < within)
}

// Drives the slime over something, and swims to it.
pub fn touch(edit game: Game, place: Vector) {
  while is_on(game) and not game.pose().touches(place, 15.0) {
    herd_to(edit game, place, within: 90.0)
    steer(
      edit game,
      it => aim_at(it, place),
      it => it.pose().touches(place, 15.0) or it.heart().distance_to(place) > 130.0,
    )
  }
}

// Swims toward something, but backs off from the skin so as not to poke it.
pub fn reach_for(game: Game, place: Vector) -> Helm {
  tip = game.pose().tip()
  is_near_skin = game.belly.slime.skin.points.any(point => point.distance_to(tip) < 16.0)
  if is_near_skin { Helm { ..aim_at(game, place), stroke: :backward } } else { aim_at(game, place) }
}

// Cracks a jar as soon as the slime brings it within reach.
pub fn crack(edit game: Game, jar: Vector) {
  steer(
    edit game,
    it => reach_for(it, jar),
    it => not it.smells.any(smell => smell.place == jar and smell.keeping == :sealed),
  )
}

// Backs away from a rat until the chase has come near a place, and then makes it drop its food.
pub fn rob(edit game: Game, rat: Int, place: Vector) {
  steer(
    edit game,
    it => Helm { ..aim_at(it, it.rats[rat].place), stroke: :backward },
    it => it.heart().distance_to(place) < 100.0,
  )
  steer(edit game, it => reach_for(it, it.rats[rat].place), it => it.rats[rat].is_dazed())
}

// Waits for the slime to settle down to a meal by a lock, and swims in.
pub fn dock_at_dinner(edit game: Game, lock: Lock) {
  steer(
    edit game,
    it => reach_for(it, it.heart()),
    it => it.meal() is not none and it.heart().distance_to(lock.mouth) < 100.0,
  )
  steer(edit game, it => dock(it, lock), _ => false)
}

// Drives the slime to the lock that fits, and comes round again after each miss.
pub fn finish(edit game: Game) {
  lock = game.locks.first_where(it => it.teeth == game.teeth) else panic("no lock fits the key")
  porch = lock.mouth - lock.inward * 40.0
  while is_on(game) {
    herd_to(edit game, porch, within: 55.0)
    steer(edit game, it => dock(it, lock), it => it.heart().distance_to(porch) > 110.0)
  }
}

pub fn through_the_vault(game: Game) -> Helm {
  lock = game.locks[1]
  if game.heart().distance_to(lock.mouth) < 120.0 { return dock(game, lock) }
  if game.teeth == lock.teeth {
    return herd(game, Scent(game.floor, lock.mouth - lock.inward * 40.0))
  }

  if game.winch is some(winch) and not winch.is_open() {
    if game.heart().distance_to(winch.plate) < 190.0 { return lie_crosswise(game) }
  }

  anvil = game.anvils.first_where(it => {
    game.teeth[it.cut.position] != it.cut.tooth and game.heart().distance_to(it.place) < 110.0
  })

  if anvil is some(it) { return reach_for(game, it.place) }

  // After the cake, the nearest drain is back through the gate.
  is_turning_back = game.heart().y > 400.0 and game.craving() is some(it) and it.place.y < 400.0
  if not is_turning_back { return ride(game) }
  herd(game, Scent(game.floor, game.anvils[1].place))
}

pub fn jar_of(game: Game, food: Lure) -> Vector? {
  game.smells.first_where(smell => smell.lure == food and smell.keeping == :sealed)?.place
}

pub fn through_the_kitchen(game: Game) -> Helm {
  if jar_of(game, :mushroom) is some(jar) { return reach_for(game, jar) }
  if game.teeth != game.locks[1].teeth { return reach_for(game, game.anvils[0].place) }
  if jar_of(game, :cheese) is some(jar) { return reach_for(game, jar) }
  if game.heart().distance_to(game.locks[1].mouth) < 100.0 { return dock(game, game.locks[1]) }

  if game.heart().x < 520.0 and jar_of(game, :ham) is some(jar) { return reach_for(game, jar) }

  Helm {}
}
