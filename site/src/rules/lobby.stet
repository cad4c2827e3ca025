// The room on the title screen, where a key plays with its slime by itself.
import ./game { Game }
import ./plan { Plan }
import ./swimming { Helm }
import ./vector { Vector }

// The lock doesn't fit and there's no drain, so this game never ends.
pub const room = Plan {
  name: "The Lobby",
  hint: "",
  teeth: [:tall, :short, :middle, :tall],
  locks: [[:middle, :tall, :short, :tall]],
  map: [
    "###1######",
    "#........#",
    "#........#",
    "#........#",
    "#...S....#",
    "#........#",
    "#........#",
    "#........#",
    "##########",
  ],
}

// The key drifts for a while, and then pokes the slime toward a spot that circles the room.
pub fn helm(game: Game) -> Helm {
  if game.seconds().floor_mod(3.6) < 1.6 { return Helm {} }
  goal = game.floor.size() / 2.0 + Vector.toward(game.seconds() * 0.5) * 40.0
  steering = Helm.toward(game.pose(), game.heart() - goal)
  if game.urge() is :flee(_) { Helm {} } else { steering }
}

test "the key keeps the slime moving, and the show goes on" {
  var game = Game(room), pokes = 0
  while game.seconds() < 60.0 and game.fate is :swallowed {
    pokes += game.advance(helm(game)).count(event => event is :poked(_))
  }

  expect game.fate is :swallowed and pokes >= 10
}
