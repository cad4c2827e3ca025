// A rat, and the paw prints that mark its path.
import browser
import math { tau }
import ../rules/rat { Rat, point_along }
import ../rules/vector { Vector }
import ./ink { Pen, at }

const fur = "#a79c9a"
const pink = "#f2a6ad"
const dark = "#241c22"

const print_spacing = 19.0

// These never change, so they're painted with the floor.
pub fn draw_prints(pen: Pen, path: [Vector]) {
  var count = 0
  while point_along(path, F64(count) * print_spacing + 1.0) is some(ahead) {
    place = point_along(path, F64(count) * print_spacing) else return
    ink.placed(pen, place, (ahead - place).angle(), 1.0, () => {
      pen.translate(0, if count % 2 == 0 { -5.0 } else { 5.0 })
      color = "rgb(235 215 205 / 0.36)"
      ink.oval(pen, at(-1.0, 0.0), 2.8, 2.5, color)
      for angle in [-0.85, 0.0, 0.85] { ink.disc(pen, Vector.toward(angle) * 4.6, 1.3, color) }
    })

    count += 1
  }
}

// Where a rat holds its food.
pub fn mouth_of(rat: Rat) -> Vector { rat.place + rat.facing * 24.0 }

// Its feet and its tail go by its steps, so they stop whenever it does.
pub fn draw(pen: Pen, rat: Rat) {
  stride = (F64(rat.steps) * 0.45).sin()
  ink.placed(pen, rat.place, rat.facing.angle(), 1.0, () => {
    tail = List.filled_by(7, i => {
      at(-17.0 - 4.5 * F64(i), 0.9 * F64(i) * (F64(rat.steps) * 0.15 - F64(i) * 0.7).sin())
    })

    ink.line(pen, tail, 2.8, pink)
    for side in [-1.0, 1.0] {
      ink.oval(pen, at(5.0 + 3.5 * side * stride, 11.5 * side), 3.6, 2.3, pink)
      ink.oval(pen, at(-11.0 - 3.5 * side * stride, 12.5 * side), 4.2, 2.6, pink)
    }

    ink.oval(pen, at(-4.0, 0.0), 16.5, 13.0, dark)
    ink.oval(pen, at(-4.0, 0.0), 15.0, 11.5, fur)
    head(pen, rat.is_dazed())
  })
}

fn head(pen: Pen, is_dazed: Bool) {
  ink.polygon(pen, [at(5.0, -9.0), at(22.0, -1.5), at(22.0, 1.5), at(5.0, 9.0)], fur)
  ink.disc(pen, at(22.0, 0.0), 2.5, pink)
  for side in [-1.0, 1.0] {
    ink.disc(pen, at(5.0, 9.0 * side), 5.6, dark)
    ink.disc(pen, at(5.0, 9.0 * side), 4.4, pink)
    ink.line(pen, [at(18.0, 3.0 * side), at(20.0, 10.0 * side)], 0.8, "#eee6e0")
    if is_dazed { ink.disc(pen, at(13.5, 3.4 * side), 2.8, "white") }
    ink.disc(pen, at(13.5, 3.4 * side), if is_dazed { 0.9 } else { 1.7 }, dark)
  }
}

pub fn draw_stars(pen: Pen, rat: Rat, seconds: F64) {
  star = List.filled_by(10, i => Vector.toward(tau * F64(i) / 10.0) * [6.0, 2.6][i % 2])
  for i in 0..3 {
    orbit = Vector.toward(seconds * 4.0 + tau * F64(i) / 3.0)
    place = rat.place + rat.facing * 10.0 + at(orbit.x * 19.0, orbit.y * 7.0 - 22.0)
    ink.placed(pen, place, seconds * 3.0, 1.0, () => ink.polygon(pen, star, "#fff082"))
  }
}

// A ring that spreads from food as it lands, or closes on it as it's snatched. Its `size` is from 0
// to 1.
pub fn draw_ring(pen: Pen, place: Vector, size: F64, rgb: Str) {
  ink.ring(pen, place, 14.0 + 40.0 * size, 4.0, "rgb({rgb} / {4.0 * size * (1.0 - size)})")
}
