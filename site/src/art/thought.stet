// The cloud that shows what the slime is thinking of, with a trail of puffs down to its face.
import browser
import math { tau }
import ../rules/lock { Lock }
import ../rules/plan { Lure }
import ../rules/vector { Vector }
import ./doors
import ./ink { Pen, at }
import ./lures
import ./rect { Rect }

// Where the cloud likes to be, from the heart.
const perch = at(-84.0, -116.0)

// It swings round the heart by notches of half a degree, and floats back by this many in a tick.
const notches_in_turn = 720
const notches_back = 3

const outline = 2.0

data Puff { center: Vector, size: F64 }

// `swing` is how many notches anticlockwise of its perch it is. The first puff is the cloud's
// middle, and there are none if it has no room.
pub type Thought { swing: Int = 0, puffs: List<Puff> = [] }

pub fn Thought.new() -> Thought { Thought {} }

// A door pushes it down the slime's west side. Over the top, it could leave the picture.
pub fn Thought.advance(edit self, heart: Vector, face: Vector, locks: [Lock], seconds: F64) {
  claim every puff in @puffs {
    every lock in locks { not puff.covers(lock) }
  }

  bob = at(0.0, 3.0 * (seconds * 2.2).sin())
  for swing in max(@swing - notches_back, 0)..notches_in_turn {
    way = Vector.toward(-tau * F64(swing) / F64(notches_in_turn))
    puffs = puffs_between(heart + perch * way.x + perch.across() * way.y + bob, face)
    if puffs.all(puff => not locks.any(lock => puff.covers(lock))) {
      self = Thought { swing, puffs }
      return
    }
  }

  self = Thought()
}

fn puffs_between(cloud: Vector, face: Vector) -> List<Puff> {
  lobes = List.filled_by(9, i => {
    way = Vector.toward(tau * F64(i) / 9.0)
    Puff { center: cloud + at(way.x * 29.0, way.y * 17.0), size: 12.0 + 1.5 * F64(i % 3) }
  })

  trail = [(0.45, 7.0), (0.59, 5.0), (0.7, 3.2)].map(((part, size)) => Puff {
    center: cloud.mix(face, part),
    size,
  })

  [Puff { center: cloud, size: 24.0 }] + lobes + trail
}

// Whether it's over any of a door, its keyhole or its sign.
fn Puff.covers(self, lock: Lock) -> Bool {
  doors.extent(lock).overlaps(Rect.square(@center, @size + outline))
}

pub fn Thought.draw(self, pen: Pen, lure: Lure) {
  middle = @puffs.first() else return

  // The outlines all go first, so that only the outer edge of each lobe keeps one.
  for puff in @puffs { ink.disc(pen, puff.center, puff.size + outline, "#4a4470") }
  for puff in @puffs { ink.disc(pen, puff.center, puff.size, "#f8f6ff") }

  ink.placed(pen, middle.center, 0.0, 1.0, () => lures.draw_small(pen, lure, 0.72))
}
