import ./rules/dungeons
import ./rules/pilot
import ./rules/swimming { Helm }

test "the wrong door says that the teeth are wrong" {
  var game = Game(dungeons.all[3])
  pilot.steer(edit game, _ => Helm {}, it => it.meal() is not none)
  expect description(game) == "The slime is eating the cheese" and advice(game) is none

  pilot.steer(edit game, it => pilot.dock(it, it.locks[0]), it => it.rebuff() is not none)
  expect advice(game) == "Wrong teeth for this lock."
}

test "on the plate, the advice is to hold still, and then to slip free" {
  var game = Game(dungeons.all[4])
  pilot.steer(edit game, it => pilot.lie_crosswise(it), it => it.jam is not none)
  expect advice(game) == "Jammed on the plate. Hold still while the gate rises."

  pilot.steer(edit game, _ => Helm {}, it => it.winch?.is_open() == true)
  expect advice(game) == "The gate is up! Turn to slip free."
  expect description(game) == "The slime is heading for the ham"
}
