// Which part of the world is on the screen.
import ../rules/vector { Vector }

// The camera shows this much rock round the plan.
const border = 40.0

// On a small screen the camera follows the slime, and doesn't shrink it below this scale.
const smallest_scale = 0.68

// `scale` is the number of the screen's pixels to one of the world's.
pub data Camera { center: Vector = Vector {}, scale: F64 = 1.0 }

pub fn Camera.whole(world: Vector, screen: Vector) -> Camera {
  scale = min(screen.x / (world.x + 2.0 * border), screen.y / (world.y + 2.0 * border))
  Camera { center: world / 2.0, scale }
}

// Looks as nearly at `focus` as it can without leaving the world.
pub fn Camera.on(focus: Vector, world: Vector, screen: Vector, zoom: F64) -> Camera {
  scale = max(Camera.whole(world, screen).scale, smallest_scale) * zoom
  spare = (world - screen / scale) / 2.0 + Vector { x: border, y: border }
  (spare_x, spare_y) = (max(spare.x, 0.0), max(spare.y, 0.0))
  offset = focus - world / 2.0
  shift = Vector { x: offset.x.clamp(-spare_x, spare_x), y: offset.y.clamp(-spare_y, spare_y) }
  Camera { center: world / 2.0 + shift, scale }
}

pub fn Camera.glide(edit self, goal: Camera, seconds: F64) {
  fraction = 1.0 - (-3.0 * seconds).exp()
  @center = @center.mix(goal.center, fraction)
  @scale += (goal.scale - @scale) * fraction
}

pub fn Camera.to_screen(self, point: Vector, screen: Vector) -> Vector {
  (point - @center) * @scale + screen / 2.0
}

pub fn Camera.to_world(self, pixel: Vector, screen: Vector) -> Vector {
  (pixel - screen / 2.0) / @scale + @center
}
