// A slime with a key inside it, and how each of them moves the other.
import ./floor { Cell, Floor, Gap, around }
import ./key { Pose }
import ./lock { Lock }
import ./slime { Slime }
import ./snap { is_squared_from }
import ./swimming { Helm, Swimmer }
import ./vector { Vector }

// The jelly ties the key to the heart. Past the first length it drags the key along, and at the
// second it holds the heart back.
const slack_length = 88.0
const taut_length = 116.0

// A key that's wedged across a gap holds the heart back sooner.
const wedged_length = 80.0

// A key is crosswise when it's more than 50 degrees from a gap's axis. This is that cosine.
const crosswise = 0.64

pub type Belly { pub readonly slime: Slime, pub readonly key: Swimmer }
  // The key is always inside the slime.
  claim @slime.skin.encloses(@key.pose)

pub fn Belly.new(heart: Vector, key_angle: F64) -> Belly {
  slime = Slime(heart)
  key = Swimmer { pose: Pose { center: heart, angle: key_angle } }
  if not slime.skin.holds(key.pose) { panic("a round slime has room for the key") }
  Belly { slime, key }
}

// Moves everything on by a tick, with the slime wanting to move at the given velocity. The physics
// only proposes. If it ever left part of the key outside, the tick would be refused.
pub fn Belly.advance(
  edit self,
  floor: Floor,
  gaps: [Gap],
  locks: [Lock],
  wanted: Vector,
  helm: Helm,
  seconds: F64,
) -> Bool {
  claim if result and helm.squares_up { is_squared_from(@key, old @key.pose, locks) }
  claim if not result { identical(self, old self) }

  var slime = @slime, key = @key
  slime.crawl(floor, wanted)
  key.swim(helm, slime)
  var is_wedged = false
  if gap_in_use(gaps, slime, key.pose) is some(gap) {
    is_wedged = wedges(key.pose, gap)
    funnel(gap, edit key, helm)
  }

  tug(floor, edit slime, edit key, if is_wedged { wedged_length } else { taut_length })

  slime.skin.ooze(floor, slime.heart, seconds)
  if not is_wedged { key.yield_to_skin(slime.skin) }
  key.yield_to_walls(floor)
  slime.skin.stretch_over(key.pose)
  if helm.squares_up {
    snap.square_up(edit key, @key.pose, locks, edit slime.skin, floor)
  }

  @accept(slime, key)
}

// Makes the skin bulge and the key bounce back, as after a poke.
pub fn Belly.rebound(edit self, spot: Vector) {
  // It changes only their speeds.
  claim identical(@key.pose, old @key.pose) and identical(@slime.heart, old @slime.heart)
  claim identical(@slime.skin.points, old @slime.skin.points)
    and identical(@key.spin, old @key.spin)

  var slime = @slime, key = @key
  slime.skin.jolt(spot)
  key.recoil()
  _ = @accept(slime, key)
}

fn Belly.accept(edit self, take slime: Slime, take key: Swimmer) -> Bool {
  if not slime.skin.holds(key.pose) { return false }
  self = Belly { slime, key }
  true
}

// The gap in which the key is stuck, and is holding the slime back.
pub fn Belly.jam(self, gaps: [Gap]) -> Gap? {
  pose = @key.pose
  gap = try gap_in_use(gaps, @slime, pose)
  is_straining = pose.center.distance_to(@slime.heart) > wedged_length - 4.0
  if @is_caught_in(gap) and wedges(pose, gap) and is_straining { gap } else { none }
}

// The heart has gone through the gap, and the key can't follow without turning.
pub fn Belly.is_caught_in(self, gap: Gap) -> Bool {
  is_heart_through = (@slime.heart - gap.center).dot(@key.pose.center - gap.center) < 0.0
  is_heart_through and is_crosswise(@key.pose, gap)
}

// The gap that the slime is pouring through, if the key is near it too.
fn gap_in_use(gaps: [Gap], slime: Slime, pose: Pose) -> Gap? {
  gaps.first_where(gap => {
    to_heart = slime.heart - gap.center
    is_pouring = to_heart.length() < 110.0 and to_heart.cross(gap.axis).abs() < 60.0
    is_pouring and pose.center.distance_to(gap.center) < 95.0
  })
}

fn is_crosswise(pose: Pose, gap: Gap) -> Bool { pose.facing().dot(gap.axis).abs() < crosswise }

fn wedges(pose: Pose, gap: Gap) -> Bool {
  is_crosswise(pose, gap) and pose.center.distance_to(gap.center) < 52.0
}

// Jelly that's pouring through a gap draws the key to the middle of it. It straightens a key that's
// roughly lined up, and lays one that's crosswise flat across the opening.
fn funnel(gap: Gap, edit key: Swimmer, helm: Helm) {
  sideways = gap.axis.across()
  offset = (key.pose.center - gap.center).dot(sideways)
  (grip, limit) = if wedges(key.pose, gap) { (0.5, 3.0) } else { (0.06, 1.2) }
  key.pose.center -= sideways * (offset * grip).clamp(-limit, limit)
  if helm.turn != :straight { return }

  line = if is_crosswise(key.pose, gap) { sideways } else { gap.axis }
  facing = key.pose.facing()
  key.pose.angle += facing.angle_to(line * facing.dot(line).sign()) * 0.05
}

fn tug(floor: Floor, edit slime: Slime, edit key: Swimmer, longest: F64) {
  center = key.pose.center
  bend = bend_between(floor, center, slime.heart)
  length = center.distance_to(bend) + bend.distance_to(slime.heart)
  if length > slack_length {
    key.pose.center += (bend - center).unit() * min((length - slack_length) * 0.08, 2.0)
  }

  if length > longest {
    pull = (bend - slime.heart).unit() * min(length - longest, 3.0)
    slime.heart += pull
    slime.velocity += pull
  }
}

// A point on the shortest way between two others, where it bends if there's a wall in between.
fn bend_between(floor: Floor, from: Vector, to: Vector) -> Vector {
  midpoint = from.mix(to, 0.5)
  if floor.is_clear(from, to, 4.0) { return midpoint }
  cell = Cell.at(midpoint)
  nearby = [cell.center()] + around.map(((right, down)) => cell.moved(right, down).center())
  in_sight = nearby.filter(it => floor.is_clear(from, it, 4.0) and floor.is_clear(to, it, 4.0))
  in_sight.min_by(it => it.distance_to(from) + it.distance_to(to)) else midpoint
}
