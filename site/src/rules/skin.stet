// The slime's skin: a ring of points that oozes after the slime's heart and keeps its volume.
import math { pi, tau }
import ./floor { Floor }
import ./key { Pose, girth, half_spine }
import ./vector { Vector }

pub const resting_radius = 104.0

// The skin keeps this far from the key's spine. That's more than the key's girth, since the skin
// sags between its points.
pub const sleeve = girth + 3.5

const point_count = 72
const resting_area = pi * resting_radius * resting_radius

// These are for one tick. No point moves far enough in a tick to jump over the key.
const fastest_surge = 3.5
const stiffness = 0.022
const damping = 0.8
const tension = 0.4

pub type Skin {
  // The points run clockwise, evenly spaced.
  pub readonly points: List<Vector>,
  // How fast each point is moving outward.
  surges: List<F64>,
  // How far from the heart the skin would like to be. It grows while walls squash the slime.
  reach: F64 = resting_radius,
}

pub fn Skin.around(center: Vector) -> Skin {
  points = List.filled_by(
    point_count,
    i => center + Vector.toward(tau * F64(i) / F64(point_count)) * resting_radius,
  )
  Skin { points, surges: List.filled(point_count, 0.0) }
}

// Counts round the ring, in either direction.
pub fn Skin.point(self, index: Int) -> Vector { @points[index.floor_mod(@points.size)] }

pub fn Skin.area(self) -> F64 {
  var doubled = 0.0
  for i, point in @points { doubled += point.cross(@point(i + 1)) }

  doubled / 2.0
}

// A point is inside if a line from it to the east crosses the skin an odd number of times.
pub fn Skin.surrounds(self, point: Vector) -> Bool {
  var is_inside = false
  for i, from in @points {
    to = @point(i + 1)
    if (from.y > point.y) == (to.y > point.y) { continue }
    crossing = from.mix(to, (point.y - from.y) / (to.y - from.y))
    if crossing.x > point.x { is_inside = not is_inside }
  }

  is_inside
}

// What it means for the whole key to be inside, with no part of it touching the skin. Nine circles
// along its spine are inside and clear of every edge, and no point of the skin dips between them.
// It's kept apart from `holds`, so that a slip there isn't made here too.
pub spec fn Skin.encloses(self, pose: Pose) -> Bool {
  (back, front) = (pose.along(-half_spine), pose.along(half_spine))
  (every step in -4..=4 { @encloses_circle(pose.along(half_spine * F64(step) / 4.0)) })
    and every point in @points { point.distance_to_segment(back, front) >= girth }
}

spec fn Skin.encloses_circle(self, center: Vector) -> Bool {
  @surrounds(center) and every i in 0..@points.size {
    center.distance_to_segment(@points[i], @points[(i + 1) % @points.size]) >= girth
  }
}

pub fn Skin.holds(self, pose: Pose) -> Bool {
  claim result == @encloses(pose)

  (back, front) = (pose.along(-half_spine), pose.along(half_spine))
  @points.all(point => point.distance_to_segment(back, front) >= girth)
    and pose.beads().all(bead => @surrounds(bead) and @keeps_clear_of(bead))
}

fn Skin.keeps_clear_of(self, bead: Vector) -> Bool {
  for i, from in @points {
    if not (bead.distance_to_segment(from, @point(i + 1)) >= girth) { return false }
  }

  true
}

// Moves the skin on by a tick, toward a rippling circle round the heart.
pub fn Skin.ooze(edit self, floor: Floor, heart: Vector, seconds: F64) {
  shortfall = (resting_area - @area()) / (tau * resting_radius)
  @reach = (@reach + shortfall * 0.04).clamp(resting_radius * 0.9, resting_radius * 1.25)

  var moved = List<Vector>()
  for i, point in @points {
    (before, after) = (@point(i - 1), @point(i + 1))
    outward = (before - after).across().unit()
    offset = point - heart
    slack = @reach * ripple(offset.angle(), seconds) - offset.length()
    bend = (before.mix(after, 0.5) - point).dot(outward)
    surge = @surges[i] * damping + slack * stiffness + bend * tension * 0.6
    step = (surge + bend * tension).clamp(-fastest_surge, fastest_surge)
    next = floor.eject(point + outward * step, 1.0)

    // A point that a wall has stopped loses its speed.
    @surges[i] = (next - point).dot(outward) - bend * tension
    moved.push(next)
  }

  @points = evenly_spaced(moved)
}

fn ripple(angle: F64, seconds: F64) -> F64 {
  1.0 + 0.03 * (3.0 * angle + 2.1 * seconds).sin() + 0.018 * (5.0 * angle - 3.3 * seconds).sin()
}

// As many points as before, at equal distances along the same ring.
fn evenly_spaced(ring: [Vector]) -> List<Vector> {
  lengths = List.filled_by(ring.size, i => ring[i].distance_to(ring[(i + 1) % ring.size]))
  spacing = lengths.sum() / F64(ring.size)
  var spaced = List<Vector>(), ahead = 0.0
  for i, length in lengths {
    while ahead < length and spaced.size < ring.size {
      spaced.push(ring[i].mix(ring[(i + 1) % ring.size], ahead / length))
      ahead += spacing
    }

    ahead -= length
  }

  spaced
}

// Pushes out any part of the skin that's too close to the key.
pub fn Skin.stretch_over(edit self, pose: Pose) {
  spine = (pose.along(-half_spine), pose.along(half_spine))
  for i in 0..@points.size {
    push = push_off(spine, @points[i], sleeve)
    @points[i] += push
    if push != Vector {} { @surges[i] = max(@surges[i], 0.0) }
  }

  // Round an end of the key the points spread out, and the edges between them need a push too.
  for i in 0..@points.size {
    next = (i + 1) % @points.size
    push = push_off(spine, @points[i].mix(@points[next], 0.5), sleeve - 1.5)
    @points[i] += push
    @points[next] += push
  }
}

// The shortest move that puts a point at least `distance` from the spine.
fn push_off(spine: (Vector, Vector), point: Vector, distance: F64) -> Vector {
  offset = point - point.nearest_on_segment(spine.0, spine.1)
  offset.unit() * max(0.0, distance - offset.length())
}

// Sends a bulge out from a spot, which then wobbles away.
pub fn Skin.jolt(edit self, spot: Vector) {
  for i, point in @points {
    @surges[i] += fastest_surge * 2.0 * max(0.0, 1.0 - point.distance_to(spot) / 40.0)
  }
}
