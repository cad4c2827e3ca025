// A door, with its lock cut away to show the wards, and a sign that shows the key it takes.
import browser
import ../rules/key { Pose, Teeth }
import ../rules/lock { Lock }
import ../rules/vector { Vector }
import ./brass
import ./ink { Pen, at }

// How far in the middle of the key is, once it has slid home.
const seated_depth = 14.0

pub fn seated_pose(lock: Lock) -> Pose {
  Pose { center: lock.mouth + lock.inward * seated_depth, angle: lock.inward.angle() }
}

// `opened` goes from 0 to 1 as the door's leaves part, and `shake` moves the lock sideways.
pub fn draw(pen: Pen, lock: Lock, opened: F64, shake: F64) {
  ink.glow(pen, lock.mouth, 130.0 + 260.0 * opened, "255 196 90", 0.22 + 0.5 * opened)
  ink.placed(pen, lock.mouth, lock.inward.angle(), 1.0, () => {
    leaves(pen, opened)
    pen.translate(0, shake)
    lock_case(pen, lock.teeth)
  })

  beside = along_wall(lock) * 142.0
  ink.placed(pen, lock.mouth + lock.inward * 27.0 + beside, 0.0, 1.0, () => sign(pen, lock.teeth))
}

fn along_wall(lock: Lock) -> Vector { at(lock.inward.y.abs(), lock.inward.x.abs()) }

// The middle of a door and its sign together, and how far they go from there, across and down.
pub fn extent(lock: Lock) -> (Vector, Vector) {
  along = along_wall(lock)
  (lock.mouth + lock.inward * 27.0 + along * 61.0, along * 139.0 + at(along.y, along.x) * 41.0)
}

// The same for just the keyhole's brass case, with room for it to rattle.
pub fn keyhole_extent(lock: Lock) -> (Vector, Vector) {
  along = along_wall(lock)
  (lock.mouth + lock.inward * 33.0, along * 27.0 + at(along.y, along.x) * 35.5)
}

fn leaves(pen: Pen, opened: F64) {
  ink.slab(pen, -1.5, -78.0, 53.0, 156.0, 3.0, "#1c1208")
  ink.slab(pen, 0.0, -73.0, 48.0, 146.0, 0.0, "#fff3c4")
  plank = 73.0 / 4.0 * (1.0 - 0.88 * opened)
  for side in [-1.0, 1.0] {
    ink.slab(pen, 0.0, side * 73.0, 48.0, -side * plank * 4.0, 0.0, "#2e1a0b")
    for i in 0..4 {
      edge = side * (73.0 - F64(i) * plank)
      ink.slab(pen, 0.0, edge, 48.0, -side * plank * 0.92, 1.5, ["#7d4a22", "#8c5628"][i % 2])
    }

    for x in [7.0, 35.0] {
      ink.slab(pen, x, side * 73.0, 6.0, -side * plank * 4.0, 0.0, "#35313f")
    }
  }
}

fn lock_case(pen: Pen, teeth: Teeth) {
  ink.slab(pen, -2.0, -24.0, 70.0, 48.0, 7.0, "#33200a")
  ink.slab(pen, -1.0, -22.0, 67.0, 44.0, 6.0, "#b8862f")
  for y in [-16.5, 17.5] { ink.disc(pen, at(60.0, y), 2.0, "#6b4a14") }

  throat = [at(-2.5, -17.0), at(10.0, -7.0), at(10.0, 7.0), at(-2.5, 17.0)]
  ink.polygon(pen, throat, "#120a04")
  ink.slab(pen, 0.0, brass.shaft_y - 5.0, 62.0, 8.5, 4.0, "#120a04")
  for i, tooth in teeth {
    (x, length) = (seated_depth + brass.tooth_x(i), brass.tooth_length(tooth))
    ink.slab(pen, x - 1.0, brass.shaft_y, brass.tooth_width + 2.0, length + 3.5, 1.5, "#120a04")
    ink.slab(pen, x, brass.shaft_y + length - 0.5, brass.tooth_width, 3.0, 1.0, brass.enamel(tooth))
  }
}

fn sign(pen: Pen, teeth: Teeth) {
  ink.slab(pen, -58.0, -20.0, 116.0, 40.0, 8.0, "#8a6a2e")
  ink.slab(pen, -56.0, -18.0, 112.0, 36.0, 6.5, "#191222")
  brass.draw_key(pen, teeth)
}

// Arrows that lead into the keyhole. They grow and turn green when the key's angle will do.
pub fn draw_guide(pen: Pen, lock: Lock, pose: Pose, seconds: F64) {
  nearness = 1.0 - ink.ease(pose.center.distance_to(lock.mouth), 150.0, 320.0)
  rgb = if lock.is_lined_up(pose) { "215 255 170" } else { "255 214 130" }
  size = if lock.is_lined_up(pose) { 9.0 } else { 6.0 }
  for i in 0..5 {
    distance = (F64(i) + 1.0 - (seconds * 1.2).floor_mod(1.0)) * 22.0
    point = lock.mouth - lock.inward * distance
    (back, side) = (point - lock.inward * (size * 0.8), lock.inward.across() * size)
    alpha = (0.3 + 0.65 * nearness) * (1.0 - distance / 115.0)
    ink.line(pen, [back - side, point, back + side], size * 0.35, "rgb({rgb} / {alpha})")
  }
}
