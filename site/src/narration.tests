import ./rules/dungeons
import ./rules/pilot
import ./rules/swimming { Helm }
import ./rules/vector { Vector }

test "the wrong door says that the teeth are wrong" {
  var game = Game(dungeons.all[3])
  pilot.steer(edit game, _ => Helm {}, it => it.meal() is not none)
  expect description(game) == "The slime is eating the cheese" and advice(game) is none

  pilot.steer(edit game, it => pilot.dock(it, it.locks[0]), it => it.rebuff() is not none)
  expect advice(game) == "Wrong teeth for this lock."
}

test "the right key at a slant is told to straighten up" {
  var game = Game(dungeons.all[0])
  lock = game.locks[0]
  pilot.steer(edit game, _ => Helm {}, it => it.seconds() > 10.0)
  pilot.steer(
    edit game,
    it => pilot.aim_at(it, it.heart() - Vector { x: 40.0 }),
    it => it.pose().center.x < lock.mouth.x - 35.0,
  )
  pilot.steer(edit game, it => pilot.aim_at(it, lock.mouth), it => it.rebuff() is not none)
  expect advice(game) == "Too slanted. Straighten up."
}

test "on the plate, the advice is to hold still, and then to slip free" {
  var game = Game(dungeons.all[4])
  pilot.steer(edit game, it => pilot.lie_crosswise(it), it => it.jam is not none)
  expect advice(game) == "Jammed on the plate. Hold still while the gate rises."

  pilot.steer(edit game, _ => Helm {}, it => it.winch?.is_open() == true)
  expect advice(game) == "The gate is up! Turn to slip free."
  expect description(game) == "The slime is heading for the ham"
}

test "no dungeon starts with advice, which would cover the button that wakes the slime" {
  expect advice(Game(dungeons.all[each(0..dungeons.all.size)])) is none
}

test "the description follows the cheese from the floor to a rat's paws, and back" {
  var game = Game(dungeons.all[9]), told = List<Text>()
  while game.seconds() < 25.0 {
    _ = game.advance(Helm {})
    if told.last() != description(game) { told.push(description(game)) }
  }

  expect told == [
    "The slime is heading for the cheese",
    "The slime is chasing a rat with the cheese",
    "The slime is heading for the cheese",
    "The slime is eating the cheese",
  ]
}
