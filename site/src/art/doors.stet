// A door, with its lock cut away to show the wards, and a sign that shows the key it takes.
import browser
import ../rules/key { Pose, Teeth }
import ../rules/lock { Lock }
import ../rules/vector { Vector }
import ./brass
import ./ink { Pen, at }
import ./rect { Rect }

// How far in the middle of the key is, once it has slid home.
const seated_depth = 14.0

// Depths go into the wall from its face, and widths go along it. The drawing and the extents below
// both go by these.
const frame_half_width = 78.0
const case_half_width = 24.0
const case_front = -2.0
const case_back = 68.0

// The keyhole's throat sticks this far out of its case.
const throat_lip = 0.5

// The sign's middle is this deep, and this far to the east or the south of the keyhole.
const sign_depth = 27.0
const sign_offset = 142.0
const sign_half_width = 58.0

// A lock that has refused the key shakes by up to this much to each side.
pub const widest_shake = 3.0

pub fn seated_pose(lock: Lock) -> Pose {
  Pose { center: lock.mouth + lock.inward * seated_depth, angle: lock.inward.angle() }
}

// `opened` goes from 0 to 1 as the door's leaves part, and `shake` moves the lock sideways.
pub fn draw(pen: Pen, lock: Lock, opened: F64, shake: F64) {
  ink.glow(pen, lock.mouth, 130.0 + 260.0 * opened, "255 196 90", 0.22 + 0.5 * opened)
  ink.placed(pen, lock.mouth, lock.inward.angle(), 1.0, () => {
    leaves(pen, opened)
    pen.translate(0, shake)
    lock_case(pen, lock.teeth)
  })

  beside = along_wall(lock) * sign_offset
  ink.placed(
    pen,
    lock.mouth + lock.inward * sign_depth + beside,
    0.0,
    1.0,
    () => sign(pen, lock.teeth),
  )
}

fn along_wall(lock: Lock) -> Vector { at(lock.inward.y.abs(), lock.inward.x.abs()) }

// A door and its sign together, from the frame's near edge to the sign's far one. In depth it's
// centered on the sign and reaches the back of the case, which leaves some room in front too. The
// sign is always drawn level, so this covers all of it only in a north or a south wall.
pub fn extent(lock: Lock) -> Rect {
  front = sign_depth - (case_back - sign_depth)
  far_edge = sign_offset + sign_half_width
  set_in_wall(lock, Rect.between(at(front, -frame_half_width), at(case_back, far_edge)))
}

// Just the keyhole's brass case, with room for it to shake, and for its throat at either end.
pub fn keyhole_extent(lock: Lock) -> Rect {
  case = Rect.between(at(case_front, -case_half_width), at(case_back, case_half_width))
  set_in_wall(lock, Rect { ..case, reach: case.reach + at(throat_lip, widest_shake) })
}

// Where a rectangle is in the world, given one whose x is a depth, and whose y goes along the wall.
fn set_in_wall(lock: Lock, rect: Rect) -> Rect {
  along = along_wall(lock)
  Rect {
    center: lock.mouth + lock.inward * rect.center.x + along * rect.center.y,
    reach: along * rect.reach.y + at(along.y, along.x) * rect.reach.x,
  }
}

fn leaves(pen: Pen, opened: F64) {
  ink.slab(pen, -1.5, -frame_half_width, 53.0, 2.0 * frame_half_width, 3.0, "#1c1208")
  ink.slab(pen, 0.0, -73.0, 48.0, 146.0, 0.0, "#fff3c4")
  plank = 73.0 / 4.0 * (1.0 - 0.88 * opened)
  for side in [-1.0, 1.0] {
    ink.slab(pen, 0.0, side * 73.0, 48.0, -side * plank * 4.0, 0.0, "#2e1a0b")
    for i in 0..4 {
      edge = side * (73.0 - F64(i) * plank)
      ink.slab(pen, 0.0, edge, 48.0, -side * plank * 0.92, 1.5, ["#7d4a22", "#8c5628"][i % 2])
    }

    for x in [7.0, 35.0] {
      ink.slab(pen, x, side * 73.0, 6.0, -side * plank * 4.0, 0.0, "#35313f")
    }
  }
}

fn lock_case(pen: Pen, teeth: Teeth) {
  (depth, width) = (case_back - case_front, 2.0 * case_half_width)
  ink.slab(pen, case_front, -case_half_width, depth, width, 7.0, "#33200a")
  ink.slab(pen, -1.0, -22.0, 67.0, 44.0, 6.0, "#b8862f")
  for y in [-16.5, 17.5] { ink.disc(pen, at(60.0, y), 2.0, "#6b4a14") }

  lip = case_front - throat_lip
  throat = [at(lip, -17.0), at(10.0, -7.0), at(10.0, 7.0), at(lip, 17.0)]
  ink.polygon(pen, throat, "#120a04")
  ink.slab(pen, 0.0, brass.shaft_y - 5.0, 62.0, 8.5, 4.0, "#120a04")
  for i, tooth in teeth {
    (x, length) = (seated_depth + brass.tooth_x(i), brass.tooth_length(tooth))
    ink.slab(pen, x - 1.0, brass.shaft_y, brass.tooth_width + 2.0, length + 3.5, 1.5, "#120a04")
    ink.slab(pen, x, brass.shaft_y + length - 0.5, brass.tooth_width, 3.0, 1.0, brass.enamel(tooth))
  }
}

fn sign(pen: Pen, teeth: Teeth) {
  ink.slab(pen, -sign_half_width, -20.0, 2.0 * sign_half_width, 40.0, 8.0, "#8a6a2e")
  ink.slab(pen, -56.0, -18.0, 112.0, 36.0, 6.5, "#191222")
  brass.draw_key(pen, teeth)
}

// Arrows that lead into the keyhole. They grow and turn green when the key's angle will do.
pub fn draw_guide(pen: Pen, lock: Lock, pose: Pose, seconds: F64) {
  nearness = 1.0 - ink.ease(pose.center.distance_to(lock.mouth), 150.0, 320.0)
  rgb = if lock.is_lined_up(pose) { "215 255 170" } else { "255 214 130" }
  size = if lock.is_lined_up(pose) { 9.0 } else { 6.0 }
  for i in 0..5 {
    distance = (F64(i) + 1.0 - (seconds * 1.2).floor_mod(1.0)) * 22.0
    point = lock.mouth - lock.inward * distance
    (back, side) = (point - lock.inward * (size * 0.8), lock.inward.across() * size)
    alpha = (0.3 + 0.65 * nearness) * (1.0 - distance / 115.0)
    ink.line(pen, [back - side, point, back + side], size * 0.35, "rgb({rgb} / {alpha})")
  }
}
