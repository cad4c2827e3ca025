// Smells, made visible: a trail of wisps from the one that the slime is following.
import browser
import ../rules/game { Game }
import ../rules/plan { Lure }
import ../rules/smell { Smell }
import ../rules/vector { Vector }
import ./ink { Pen, at }
import ./lures

const spacing = 17.0
const drift_speed = 26.0

pub fn draw_trail(pen: Pen, game: Game, smell: Smell, seconds: F64) {
  var stops = smell.scent.trail(game.floor, game.heart()).reversed()

  // A trail goes by the middles of tiles, but a rat's food can be anywhere on one.
  if not stops.is_empty() { stops[0] = smell.place }

  // Wisps are counted from the source, so that they stay put as the slime moves.
  var ahead = (seconds * drift_speed).floor_mod(spacing), covered = 0.0
  for i in 1..stops.size {
    (from, to) = (stops[i - 1], stops[i])
    length = from.distance_to(to)
    while ahead < covered + length {
      sway = (to - from).unit().across() * (7.0 * (ahead / 30.0 - seconds * 2.0).sin())
      wisp = from.mix(to, (ahead - covered) / length) + sway
      alpha = 0.6 * ink.ease(wisp.distance_to(game.heart()), 90.0, 150.0)
      ink.disc(pen, wisp, 2.8, "rgb({lures.aroma(smell.lure)} / {alpha})")
      ahead += spacing
    }

    covered += length
  }
}

// Curls of steam over something that smells.
pub fn draw_fumes(pen: Pen, lure: Lure, place: Vector, seconds: F64) {
  for column in [-1.0, 0.0, 1.0] {
    age = (seconds * 0.45 + column * 0.37).floor_mod(1.0)
    base = place + at(column * 11.0, -16.0 - age * 22.0)
    curl = List.filled_by(6, i => base + curl_point(F64(i), seconds + column))
    ink.line(pen, curl, 2.0, "rgb({lures.aroma(lure)} / {2.0 * age * (1.0 - age)})")
  }
}

fn curl_point(step: F64, seconds: F64) -> Vector {
  at(2.6 * (step * 1.1 + seconds * 3.0).sin(), -3.4 * step)
}
