// An upright rectangle, in the world or on the screen.
import ../rules/vector { Vector }
import ./ink { at }

// `reach` is how far it goes from its center, across and down.
pub data Rect { center: Vector, reach: Vector }

// `low` is its top left corner, and `high` its bottom right.
pub fn Rect.between(low: Vector, high: Vector) -> Rect {
  Rect { center: (low + high) / 2.0, reach: (high - low) / 2.0 }
}

pub fn Rect.square(center: Vector, reach: F64) -> Rect { Rect { center, reach: at(reach, reach) } }

pub fn Rect.low(self) -> Vector { @center - @reach }
pub fn Rect.high(self) -> Vector { @center + @reach }
pub fn Rect.size(self) -> Vector { @reach * 2.0 }

// If it's inset too far, its size is negative.
pub fn Rect.inset(self, by: F64) -> Rect { Rect { center: @center, reach: @reach - at(by, by) } }

// The smallest that holds them both.
pub fn Rect.joined(self, other: Rect) -> Rect {
  (a, b) = (@low(), other.low())
  (c, d) = (@high(), other.high())
  Rect.between(at(min(a.x, b.x), min(a.y, b.y)), at(max(c.x, d.x), max(c.y, d.y)))
}

pub fn Rect.overlaps(self, other: Rect) -> Bool {
  (@center.x - other.center.x).abs() < @reach.x + other.reach.x
    and (@center.y - other.center.y).abs() < @reach.y + other.reach.y
}

test "a rectangle is joined to another, inset, and overlaps only what crosses its edge" {
  both = Rect.square(at(0.0, 0.0), 2.0).joined(Rect.between(at(1.0, -6.0), at(8.0, 0.0)))
  expect both.low() == at(-2.0, -6.0) and both.high() == at(8.0, 2.0)
  expect both.inset(1.0).size() == at(8.0, 6.0) and both.inset(4.5).size() == at(1.0, -1.0)
  expect both.overlaps(Rect.square(at(8.5, 0.0), 1.0))
  expect not both.overlaps(Rect.square(at(9.0, 0.0), 1.0))
}
