// Markers at the picture's edge, which point to the keyholes and the smell that are out of view.
// Everything here is in the screen's pixels.
import browser
import ../rules/game { Game }
import ../rules/key { Teeth, girth }
import ../rules/lock { Lock }
import ../rules/plan { Lure }
import ../rules/vector { Vector }
import ./brass
import ./camera { Camera }
import ./doors
import ./ink { Pen, at }
import ./lures
import ./rect { Rect }

// A marker is a plaque, with this much room all round it for its arrow.
const arrow_length = 11.0

// A marker that's crowded out tries spots this far apart, all round the edge.
const shift = 4.0

pub type Subject = door(Teeth) | smell(Lure)
data Target { subject: Subject, pixel: Vector }

// `direction` is the unit vector from the marker toward what it marks.
pub data Marker { subject: Subject, area: Rect, direction: Vector }

// `covered` has the parts of the picture that something else is in front of.
pub fn arrange(game: Game, camera: Camera, screen: Vector, covered: [Rect]) -> List<Marker> {
  if game.fate is not :swallowed { return [] }
  var targets = game.locks.map(lock => Target {
    subject: :door(lock.teeth),
    pixel: camera.to_screen(lock.mouth, screen),
  })

  if game.strongest_smell() is some(smell) {
    targets.push(Target {
      subject: :smell(smell.lure),
      pixel: camera.to_screen(smell.place, screen),
    })
  }

  hidden = targets.filter(target => not is_in_view(target.pixel, screen))

  // A marker that lay over a door or its sign would seem to give that door's teeth.
  doors_in_view = game.locks
    .filter(lock => is_in_view(camera.to_screen(lock.mouth, screen), screen))
    .map(lock => door_area(lock, camera, screen))
  spread_out(hidden, screen, [key_area(game, camera, screen)] + doors_in_view + covered)
}

fn is_in_view(pixel: Vector, screen: Vector) -> Bool {
  0.0 <= pixel.x <= screen.x and 0.0 <= pixel.y <= screen.y
}

fn key_area(game: Game, camera: Camera, screen: Vector) -> Rect {
  to_tip = game.pose().tip() - game.pose().center
  Rect {
    center: camera.to_screen(game.pose().center, screen),
    reach: at(to_tip.x.abs() + girth, to_tip.y.abs() + girth) * camera.scale,
  }
}

fn door_area(lock: Lock, camera: Camera, screen: Vector) -> Rect {
  Rect { center, reach } = doors.extent(lock)
  Rect { center: camera.to_screen(center, screen), reach: reach * camera.scale }
}

// A marker is left out only if there's no room for it anywhere round the edge.
fn spread_out(targets: [Target], screen: Vector, avoided: [Rect]) -> List<Marker> {
  claim every i, marker in result {
    (every other in avoided { not other.overlaps(marker.area) })
      and every j in 0..i { not result[j].area.overlaps(marker.area) }
  }

  var markers = List<Marker>()
  for target in targets {
    reach = plaque_reach(target.subject) + at(arrow_length, arrow_length)
    area = spots(target.pixel, reach, screen).first_where(spot => {
      not avoided.any(it => it.overlaps(spot)) and not markers.any(it => it.area.overlaps(spot))
    }) else continue

    direction = (target.pixel - area.center).unit()
    markers.push(Marker { subject: target.subject, area, direction })
  }

  markers
}

// The places round the edge for a marker of this reach, from the nearest to its target.
fn spots(target: Vector, reach: Vector, screen: Vector) -> List<Rect> {
  (low, high) = (reach, screen - reach)
  nearest = at(max(low.x, min(target.x, high.x)), max(low.y, min(target.y, high.y)))
  corners = [low, at(high.x, low.y), high, at(low.x, high.y), low]
  var centers: List<Vector> = [nearest]
  for i in 0..4 {
    count = (corners[i].distance_to(corners[i + 1]) / shift).to_int_clamped(1, 2000)
    for step in 0..count {
      centers.push(corners[i].mix(corners[i + 1], F64(step) / F64(count)))
    }
  }

  centers.sorted_by(center => center.distance_to(nearest)).map(center => Rect { center, reach })
}

fn plaque_reach(subject: Subject) -> Vector {
  if subject is :door(_) { at(42.0, 16.0) } else { at(19.0, 19.0) }
}

pub fn draw(pen: Pen, marker: Marker) {
  (reach, direction) = (plaque_reach(marker.subject), marker.direction)
  color = if marker.subject is :smell(lure) { "rgb({lures.aroma(lure)})" } else { "#f0eeff" }
  ink.placed(pen, marker.area.center, 0.0, 1.0, () => {
    ink.slab(pen, -reach.x, -reach.y, 2.0 * reach.x, 2.0 * reach.y, 10.0, "#191222")
    ink.stroke(pen, 2.0, color)
    to_rim = 1.0 / max(direction.x.abs() / (reach.x + 5.0), direction.y.abs() / (reach.y + 5.0))
    ink.placed(pen, direction * to_rim, direction.angle(), 1.0, () => {
      ink.polygon(pen, [at(-7.0, -6.5), at(6.0, 0.0), at(-7.0, 6.5), at(-3.5, 0.0)], color)
    })

    match marker.subject {
      :door(teeth) => ink.placed(pen, at(0.0, -1.0), 0.0, 0.8, () => brass.draw_key(pen, teeth))
      :smell(lure) => lures.draw_small(pen, lure, 0.65)
    }
  })
}
