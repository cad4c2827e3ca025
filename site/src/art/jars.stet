// A glass jar with food in it, and how it breaks. Both are drawn at the origin.
import browser
import math { tau }
import ../rules/plan { Lure }
import ../rules/vector { Vector }
import ./ink { Pen, at }
import ./lures

const glass = "205 240 255"

pub fn draw(pen: Pen, food: Lure) {
  ink.oval(pen, at(1.0, 22.0), 24.0, 6.0, "rgb(0 0 0 / 0.35)")
  ink.placed(pen, at(0.0, 4.0), 0.0, 0.8, () => lures.draw(pen, food))
  ink.slab(pen, -22.0, -19.0, 44.0, 42.0, 11.0, "rgb({glass} / 0.2)")
  ink.stroke(pen, 2.2, "rgb({glass} / 0.9)")
  ink.line(pen, [at(-16.0, -9.0), at(-16.0, 8.0)], 2.6, "rgb(255 255 255 / 0.7)")
  lid(pen)
}

fn lid(pen: Pen) {
  ink.slab(pen, -17.0, -27.0, 34.0, 9.0, 3.0, "#d9534f")
  for x in [-12.0, -2.5, 7.0] { ink.slab(pen, x, -26.0, 5.0, 7.0, 1.0, "#fbeee0") }
}

// The lid pops off and the shards fly apart, as `progress` goes from 0 to 1.
pub fn draw_shattering(pen: Pen, progress: F64) {
  flown = progress * (2.0 - progress)
  pen.global_alpha = 1.0 - ink.ease(progress, 0.6, 1.0)
  ink.placed(pen, at(14.0, -46.0) * flown, flown * 0.9, 1.0, () => lid(pen))
  for i in 0..9 {
    angle = tau * F64(i) / 9.0
    place = Vector.toward(angle) * (18.0 + flown * (26.0 + 9.0 * F64(i % 3)))
    ink.placed(pen, place, angle + flown * 5.0, 1.0, () => {
      ink.polygon(pen, [at(-3.0, -8.0), at(5.0, 1.0), at(-2.0, 7.0)], "rgb({glass} / 0.85)")
    })
  }
}
