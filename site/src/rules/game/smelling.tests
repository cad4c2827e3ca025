import ../helpers { hall, run }
import ../pilot
import ../plan { Lure }

test "a far smell wins if it's strong enough" {
  var game = hall("#k........S..m......#")
  _ = run(edit game, Helm {}, 120)
  expect game.heart().x < 504.0 - 60.0
}

test "with nothing to smell, the slime stays where it is" {
  var game = hall("#.........S.........#")
  _ = run(edit game, Helm {}, 120)
  expect game.heart() == Vector { x: 504.0, y: 216.0 }
}

test "the slime goes to the strongest of five smells, whichever that is" {
  marks = ["m", "O", "c", "h", "k"]
  (nearest, lure) =
    each((0, Lure.mushroom), (1, Lure.drain), (2, Lure.cheese), (3, Lure.ham), (4, Lure.cake))

  // One is two tiles to the west, and the others are 28 or more to the east.
  others = marks.filter(mark => mark != marks[nearest]).join("")
  open = ".".repeat(38)
  map: List<Text> = [open, open, "...{marks[nearest]}.S{".".repeat(28)}{others}", open, open]
  var game = Game(Plan { name: "Test", hint: "", teeth: [:tall; 4], locks: [], map })
  expect game.craving()?.lure == lure
  _ = run(edit game, Helm {}, 120)
  expect game.heart().distance_to(Vector { x: 168.0, y: 120.0 }) < 30.0
}

test "it's the heart that smells, wherever the key has swum to" {
  var game = hall("#.........S.........#")
  pilot.steer(edit game, _ => Helm { stroke: :backward }, it => it.pose().center.x < 504.0 - 40.0)
  game.smells = hall("#.m.O.c...S...h...k.#").smells
  expect game.strengths()
    == [400 * 6 / 14, 450 * 6 / 12, 700 * 6 / 10, 1000 * 6 / 10, 1500 * 6 / 14]
}

test "the slime goes round a wall to its smell, even though that's away from it at first" {
  (open, walled) = ("#.........#", "#....#....#")
  map: List<Text> = [walled, "#.S..#.c..#", walled, walled, walled, open, open, open, open]
  var game = Game(Plan { name: "Test", hint: "", teeth: [:tall; 4], locks: [], map })
  pilot.steer(edit game, _ => Helm {}, it => it.meal() is not none)
  expect game.meal() == 0 and game.seconds() < 15.0
}
