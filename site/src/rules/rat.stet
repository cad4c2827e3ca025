// A rat, which runs to and fro along its path. Nothing but a shut gate is ever in its way.
import ./floor { Floor }
import ./slime { crawl_speed }
import ./ticks { ticks_per_second }
import ./vector { Vector }

// This is in pixels a tick.
pub const rat_speed = crawl_speed * 1.25

// To a gate, to food and to the key, a rat is a disc of this radius.
pub const rat_radius = 18.0

pub const daze_ticks = 3 * ticks_per_second

pub type Rat {
  // The corners of its path, from the end that it starts at.
  pub readonly path: List<Vector>,
  // How many ticks' running it is from that end.
  pub readonly steps: Int = 0,
  pub readonly place: Vector,
  pub readonly facing: Vector,
  // How many more ticks it will stand still for.
  pub readonly dazed_ticks: Int = 0,
  // This is 1 on the way out, and -1 on the way back.
  way: Int = 1,
}

pub fn Rat.new(path: List<Vector>) -> Rat {
  [start, next, ..] = path else panic("a rat's path has two ends")
  Rat { path, place: start, facing: (next - start).unit() }
}

pub fn Rat.is_dazed(self) -> Bool { @dazed_ticks > 0 }
pub fn Rat.daze(edit self) { @dazed_ticks = daze_ticks }
pub fn Rat.recover(edit self) { @dazed_ticks -= 1 }

// The point that's this far along a path, if the path goes so far.
pub fn point_along(path: [Vector], distance: F64) -> Vector? {
  if distance < 0.0 { return none }
  var left = distance
  for i in 1..path.size {
    (from, to) = (path[i - 1], path[i])
    if left <= from.distance_to(to) { return from + (to - from).unit() * left }
    left -= from.distance_to(to)
  }

  none
}

// Takes a tick's step onward, or else back. Turning round takes no time.
pub fn Rat.run(edit self, floor: Floor) {
  for way in [@way, -@way] {
    next = point_along(@path, F64(@steps + way) * rat_speed) else continue
    if floor.eject(next, rat_radius) != next { continue }
    @facing = (next - @place).unit()
    @place = next
    @steps += way
    @way = way
    return
  }
}
