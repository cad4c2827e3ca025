// Steps that the tests of the rules share with each other, and with those of the art and the page.
import random
import ./event { Event }
import ./floor { Cell }
import ./game { Game }
import ./key { Teeth }
import ./plan { Plan }
import ./smell { Keeping }
import ./swimming { Helm, Stroke, Turn }
import ./vector { Vector }

pub const north = Vector { y: -1.0 }
pub const east = Vector { x: 1.0 }

pub fn middle_of(column: Int, row: Int) -> Vector { Cell { column, row }.center() }
pub fn keepings(game: Game) -> List<Keeping> { game.smells.map(smell => smell.keeping) }

pub fn run(edit game: Game, helm: Helm, ticks: Int) -> List<Event> {
  var events = List<Event>()
  for _ in 0..ticks { events += game.advance(helm) }

  events
}

pub fn any_helm(edit dice: random.Rng) -> Helm {
  Helm { turn: Turn.all[dice.below(3)], stroke: Stroke.all[dice.below(3)] }
}

// Holds random keys, each time for under `longest` ticks, until the game has ended or its clock has
// reached `seconds`. It leaves each tick to `play_tick`, which can look before and after.
pub fn mash(
  edit game: Game,
  edit dice: random.Rng,
  seconds: F64,
  longest: Int,
  play_tick: fn(edit Game, Helm),
) {
  while game.fate is :swallowed and game.seconds() < seconds {
    helm = any_helm(edit dice)
    for _ in 0..dice.below(longest) { play_tick(edit game, helm) }
  }
}

pub fn heading(game: Game, direction: Vector) -> Helm { Helm.toward(game.pose(), direction) }

// Swims one way until something happens, or for five seconds.
pub fn swim(edit game: Game, direction: Vector, stroke: Stroke = :forward) -> List<Event> {
  for _ in 0..300 {
    helm = heading(game, direction)
    events = game.advance(if helm.stroke == :drift { helm } else { Helm { ..helm, stroke } })
    if not events.is_empty() { return events }
  }

  []
}

pub fn bites_left(game: Game) -> List<Int> { game.smells.map(smell => smell.bites_left) }

pub fn hall(map_row: Text) -> Game {
  open = "#...................#"
  map: List<Text> = [open, open, open, open, map_row, open, open, open, open]
  Game(Plan { name: "Test", hint: "", teeth: [:tall; 4], locks: [], map })
}

// The slime has nothing to smell, so it stays under the lock.
pub fn at_lock(lock_teeth: Teeth) -> Game {
  map: List<Text> = ["####1####", "#.......#", "#...S...#", "#.......#", "#.......#", "#########"]
  Game(Plan { name: "Test", hint: "", teeth: [:tall; 4], locks: [lock_teeth], map })
}

// The game just before a poke, with the key paddling east.
pub fn about_to_poke() -> Game {
  var game = hall("#.........S.........#")
  for _ in 0..300 {
    var next = copy game
    if next.advance(Helm { stroke: :forward }) is [:poked(_)] { return game }
    game = next
  }

  panic("the key never reached the skin")
}

// The slime has to go east through a gap, whose middle is at (360, 168).
pub fn two_rooms() -> Game {
  (rooms, doors) = ("#......#........#", "#..S.........k..#")
  map: List<Text> = [rooms, rooms, rooms, doors, rooms, rooms, rooms]
  Game(Plan { name: "Test", hint: "", teeth: [:tall; 4], locks: [], map })
}

// The key's slant from the gap's line, in degrees. It's crosswise from about 50.
pub fn slant(game: Game) -> F64 { game.pose().angle.cos().abs().acos().to_degrees() }
