import ../floor { Cell }
import ../helpers { run }

test "a gate is solid and shuts in a smell until it's right up, and then the slime goes through" {
  (open, gated) = ("#.......=......#", "#..S_...=...c..#")
  map: List<Text> = [open, open, gated, open, open]
  var game = Game(Plan { name: "Test", hint: "", teeth: [:tall; 4], locks: [], map })
  gate = List.filled_by(5, row => Cell { column: 8, row })

  expect run(edit game, Helm {}, 479).is_empty() and game.urge() == :rest
  expect gate.all(cell => not game.floor.is_open(cell))
  expect game.advance(Helm {}) == [:gate_opened(gate)] and game.strengths() == [700 * 6 / 15]
  expect gate.all(cell => game.floor.is_open(cell))
  expect run(edit game, Helm {}, 1200) == [:ate(Vector { x: 600.0, y: 120.0 })]
}
