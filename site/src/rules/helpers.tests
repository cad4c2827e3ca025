// Steps that the tests of the rules share with each other, and with those of the art and the page.
import random
import ./event { Event }
import ./floor { Cell }
import ./game { Game }
import ./smell { Keeping }
import ./swimming { Helm, Stroke, Turn }
import ./vector { Vector }

pub fn middle_of(column: Int, row: Int) -> Vector { Cell { column, row }.center() }
pub fn keepings(game: Game) -> List<Keeping> { game.smells.map(smell => smell.keeping) }

pub fn run(edit game: Game, helm: Helm, ticks: Int) -> List<Event> {
  var events = List<Event>()
  for _ in 0..ticks { events += game.advance(helm) }

  events
}

pub fn any_helm(edit dice: random.Rng) -> Helm {
  Helm { turn: Turn.all[dice.below(3)], stroke: Stroke.all[dice.below(3)] }
}

// Holds random keys, each time for under `longest` ticks, until the game has ended or its clock has
// reached `seconds`. It leaves each tick to `play_tick`, which can look before and after.
pub fn mash(
  edit game: Game,
  edit dice: random.Rng,
  seconds: F64,
  longest: Int,
  play_tick: fn(edit Game, Helm),
) {
  while game.fate is :swallowed and game.seconds() < seconds {
    helm = any_helm(edit dice)
    for _ in 0..dice.below(longest) { play_tick(edit game, helm) }
  }
}
