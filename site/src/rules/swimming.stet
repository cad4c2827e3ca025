// How the key moves through the jelly, and what stops it.
import ./floor { Floor }
import ./key { Pose, half_spine }
import ./skin { Skin, sleeve }
import ./slime { Slime }
import ./vector { Vector }

// Speeds are in pixels and radians a tick.
const paddle_speed = 1.75
const back_paddle_speed = 1.3
const turn_speed = 0.056

// How hard the key is to turn by pushing one end. Mostly it's shifted and not turned, so that it
// keeps the angle that the player gave it.
const steady = 9000.0
const nimble = 700.0

pub table Turn | sign: F64 {
  left         | -1.0
  straight     | 0.0
  right        | 1.0
}

pub table Stroke | speed: F64 {
  forward        | paddle_speed
  drift          | 0.0
  backward       | -back_paddle_speed
}

// What the player is doing in one tick.
pub data Helm { turn: Turn = :straight, stroke: Stroke = :drift, squares_up: Bool = false }

// Turns toward a direction, and paddles once the key is roughly facing it.
pub fn Helm.toward(pose: Pose, direction: Vector) -> Helm {
  error = pose.facing().angle_to(direction)
  Helm {
    turn: if error > 0.14 { :right } else if error < -0.14 { :left } else { :straight },
    stroke: if error.abs() < 0.5 { :forward } else { :drift },
  }
}

// The velocity and the spin are the key's own, apart from the current's.
pub data Swimmer { pose: Pose, velocity: Vector = Vector {}, spin: F64 = 0.0 }

pub fn Swimmer.swim(edit self, helm: Helm, slime: Slime) {
  facing = @pose.facing()
  @velocity = @velocity.mix(facing * helm.stroke.speed, 0.11)
  @spin += (helm.turn.sign * turn_speed - @spin) * 0.25

  at_back = slime.current_at(@pose.along(-half_spine))
  at_front = slime.current_at(@pose.along(half_spine))
  eddy = facing.cross(at_front - at_back) / (4.0 * half_spine)
  @pose.center += @velocity + slime.current_at(@pose.center)
  @pose.angle += @spin + eddy
}

// Moves and turns the key so that a point on its spine moves by `push`.
fn Swimmer.shove(edit self, point: Vector, push: Vector, inertia: F64) {
  lever = (point - @pose.center).cross(push.unit())
  share = 1.0 / (1.0 + lever * lever / inertia)
  @pose.center += push * share
  @pose.angle += lever * push.length() * share / inertia
}

pub fn Swimmer.yield_to_skin(edit self, skin: Skin) {
  (back, front) = (@pose.along(-half_spine), @pose.along(half_spine))
  start = @pose.center
  for point in skin.points {
    nearest = point.nearest_on_segment(back, front) + (@pose.center - start)
    overlap = sleeve - point.distance_to(nearest)
    if overlap > 0.0 { @shove(nearest, (nearest - point).unit() * overlap, steady) }
  }
}

// The bead that has furthest to go to leave room for the skin between itself and a wall, and the
// push that would get it there. It's none if they all leave room.
fn Swimmer.deepest_bead(self, floor: Floor) -> (Vector, Vector)? {
  contacts = @pose.beads().map(bead => (bead, floor.eject(bead, sleeve) - bead))
  (bead, push) = try contacts.max_by(contact => contact.1.length())
  if push.length() < 0.01 { none } else { (bead, push) }
}

// A swimming key gives way to a wall mostly by shifting, and turns if that wasn't enough.
pub fn Swimmer.yield_to_walls(edit self, floor: Floor) {
  for inertia in [steady, nimble, nimble, nimble, nimble] {
    (bead, push) = @deepest_bead(floor) else return
    @shove(bead, push, inertia)
  }
}

// A snapping key has been given its angle, so it may only shift. It gets more tries for that.
pub fn Swimmer.slide_off_walls(edit self, floor: Floor) {
  for _ in 0..8 {
    (_, push) = @deepest_bead(floor) else return
    @pose.center += push
  }
}

// The spot of skin that the tip is pressing on, if there is one.
pub fn Swimmer.skin_at_tip(self, skin: Skin) -> Vector? {
  (front, facing) = (@pose.along(half_spine), @pose.facing())
  skin.points.first_where(
    point => point.distance_to(front) < sleeve + 1.5 and (point - front).unit().dot(facing) > 0.6
  )
}

pub fn Swimmer.recoil(edit self) { @velocity = @pose.facing() * -paddle_speed }
