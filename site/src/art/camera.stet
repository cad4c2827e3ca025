// How the world maps onto the screen. framing.stet decides where the camera looks.
import ../rules/vector { Vector }

// `scale` is the number of the screen's pixels to one of the world's.
pub data Camera { center: Vector = Vector {}, scale: F64 = 1.0 }

pub fn Camera.to_screen(self, point: Vector, screen: Vector) -> Vector {
  (point - @center) * @scale + screen / 2.0
}

pub fn Camera.to_world(self, pixel: Vector, screen: Vector) -> Vector {
  (pixel - screen / 2.0) / @scale + @center
}
