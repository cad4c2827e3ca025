// The key. It's drawn at the origin with its tip to the east, and fits inside the rules' capsule.
import browser
import math { tau }
import ../rules/key { Teeth, Tooth, half_length }
import ./ink { Pen, at }

// The shaft is off center, to leave room for the teeth.
pub const shaft_y = -2.0
pub const tooth_width = 7.0

// Each height of tooth has its own enamel, so that patterns can be told apart at a glance.
pub table enamel(tooth: Tooth) -> Literal {
  :short  => "#5fe3ff"
  :middle => "#fff4d6"
  :tall   => "#ff6b81"
}

// How far a tooth sticks out from the middle of the shaft.
pub table tooth_length(tooth: Tooth) -> F64 {
  :short  => 7.0
  :middle => 10.5
  :tall   => 14.5
}

// The edge of a tooth that's nearer the bow.
pub fn tooth_x(position: Int) -> F64 { -0.5 + 9.5 * F64(position) }

pub fn draw_key(pen: Pen, teeth: Teeth) {
  for i, tooth in teeth {
    length = tooth_length(tooth)
    ink.slab(pen, tooth_x(i) - 1.0, shaft_y, tooth_width + 2.0, length + 0.5, 2.0, "#33200a")
    ink.slab(pen, tooth_x(i), shaft_y, tooth_width, length - 0.5, 1.5, enamel(tooth))
  }

  shank(pen, 2.4, "#33200a")
  shank(pen, 0.0, "#eeb23f")
  ink.line(pen, [at(-16.0, shaft_y - 1.0), at(41.0, shaft_y - 1.0)], 1.3, "#fff1b8")
  pen.begin_path()
  pen.arc(-34.5, shaft_y, 8.4, tau * 0.52, tau * 0.8)
  ink.stroke(pen, 1.4, "#fff1b8")
}

// The bow, the collar and the shaft, each thickened by `extra` to make an outline.
fn shank(pen: Pen, extra: F64, color: Str) {
  ink.ring(pen, at(-34.5, shaft_y), 7.6, 4.2 + extra, color)
  ink.line(pen, [at(-25.0, shaft_y), at(half_length - 4.0, shaft_y)], 5.0 + extra, color)
  ink.line(pen, [at(-20.0, shaft_y - 4.0), at(-20.0, shaft_y + 4.0)], 3.5 + extra, color)
}
