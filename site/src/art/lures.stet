// The things that the slime can smell. Each is drawn at the origin, about 40 across.
import browser
import ../rules/plan { Lure }
import ./ink { Pen, at }

// The color of each one's smell.
pub table aroma(lure: Lure) -> Literal {
  :mushroom => "214 150 255"
  :drain    => "110 190 200"
  :cheese   => "255 216 90"
  :ham      => "255 150 120"
  :cake     => "255 160 210"
}

pub fn draw(pen: Pen, lure: Lure) {
  if lure != :drain { ink.oval(pen, at(1.0, 15.0), 20.0, 6.0, "rgb(0 0 0 / 0.3)") }
  match lure {
    :mushroom => mushroom(pen)
    :drain => drain(pen)
    :cheese => cheese(pen)
    :ham => ham(pen)
    :cake => cake(pen)
  }
}

// A drain is larger than food, so here it's shrunk further, to the same size.
pub fn draw_small(pen: Pen, lure: Lure, scale: F64) {
  ink.placed(
    pen,
    at(0.0, 0.0),
    0.0,
    if lure == :drain { scale * 0.7 } else { scale },
    () => draw(pen, lure),
  )
}

fn mushroom(pen: Pen) {
  ink.slab(pen, -5.5, -2.0, 11.0, 18.0, 4.0, "#f3e6d0")
  pen.fill_style = "#b266e8"
  pen.begin_path()
  pen.move_to(-19, 2)
  pen.bezier_curve_to(-19, -23, 19, -23, 19, 2)
  pen.fill()
  for (x, y, size) in [(-9.0, -5.0, 3.0), (1.0, -11.0, 2.6), (9.0, -4.0, 3.4)] {
    ink.disc(pen, at(x, y), size, "#f6e6ff")
  }
}

fn drain(pen: Pen) {
  ink.disc(pen, at(0.0, 0.0), 33.0, "#0d0c16")
  ink.disc(pen, at(0.0, 0.0), 27.0, "#020608")
  ink.glow(pen, at(0.0, 0.0), 27.0, "40 170 170", 0.5)
  for x in [-16.5, -5.5, 5.5, 16.5] {
    half = (27.0 * 27.0 - x * x).sqrt()
    ink.line(pen, [at(x, -half), at(x, half)], 3.5, "#56626f")
  }

  ink.ring(pen, at(0.0, 0.0), 28.0, 5.5, "#75838f")
}

fn cheese(pen: Pen) {
  ink.polygon(pen, [at(-20.0, -2.0), at(9.0, -17.0), at(20.0, -5.0)], "#ffe68a")
  ink.polygon(pen, [at(-20.0, -2.0), at(20.0, -5.0), at(20.0, 13.0), at(-20.0, 15.0)], "#f7c531")
  for (x, y, size) in [(-11.0, 6.0, 3.4), (2.0, 3.0, 2.4), (11.0, 6.5, 3.8)] {
    ink.disc(pen, at(x, y), size, "#c98f14")
  }
}

fn ham(pen: Pen) {
  ink.line(pen, [at(4.0, -3.0), at(18.0, -13.0)], 5.0, "#f6ecd9")
  ink.disc(pen, at(17.0, -17.0), 3.8, "#f6ecd9")
  ink.disc(pen, at(22.0, -11.0), 3.8, "#f6ecd9")
  ink.oval(pen, at(-4.0, 3.0), 18.0, 13.0, "#b5502f", tilt: -0.6)
  ink.oval(pen, at(-11.0, 7.0), 7.5, 10.0, "#ffa293", tilt: -0.6)
  ink.disc(pen, at(-11.0, 7.0), 2.6, "#f6ecd9")
}

fn cake(pen: Pen) {
  ink.slab(pen, -18.0, -6.0, 36.0, 21.0, 3.0, "#8a4b2d")
  ink.slab(pen, -18.0, 5.0, 36.0, 4.0, 0.0, "#ffe9c9")
  ink.slab(pen, -19.5, -10.0, 39.0, 9.0, 4.5, "#ffb3d6")
  for x in [-12.0, -1.0, 11.0] { ink.disc(pen, at(x, -1.5), 3.6, "#ffb3d6") }

  ink.disc(pen, at(0.0, -14.0), 4.6, "#f0294e")
}
