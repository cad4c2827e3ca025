// The tests of each step are beside its part, in game/.
import ./helpers { run }

// Only a game's own tests can write to it, so the others set up a position through this.
pub fn rig(
  edit game: Game,
  belly: Belly? = none,
  teeth: Teeth? = none,
  locks: List<Lock>? = none,
  smells: List<Smell>? = none,
  rats: List<Rat>? = none,
) {
  if belly is some(it) { game.belly = it }
  if teeth is some(it) { game.teeth = it }
  if locks is some(it) { game.locks = it }
  if smells is some(it) { game.smells = it }
  if rats is some(it) { game.rats = it }
}

fn corridor() -> Game {
  Game(Plan {
    name: "Test",
    hint: "",
    teeth: [:tall; 4],
    locks: [],
    map: [
      "######################",
      "#....................#",
      "#..h......S.c......O.#",
      "#....................#",
      "######################",
    ],
  })
}

test "left alone, the slime eats the strongest smell first, and ends down the drain" {
  var game = corridor()

  // The ham is 7 tiles off, the cheese 2 and the drain 9.
  expect game.smells.map(smell => smell.lure) == [:drain, :cheese, :ham]
  expect game.strengths() == [450 * 6 / 15, 700 * 6 / 8, 1000 * 6 / 13]

  events = run(edit game, Helm {}, 3000)
  (cheese, ham) = (Vector { x: 600.0, y: 120.0 }, Vector { x: 168.0, y: 120.0 })
  expect events == [:ate(cheese), :ate(ham), :drained]
  expect game.fate == :drained(Vector { x: 936.0, y: 120.0 })
}
