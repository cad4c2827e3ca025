// The machinery and the treasure on the dungeon's floor.
import browser
import math { pi, tau }
import ../rules/floor { Cell, Floor, tile }
import ../rules/plan { Anvil }
import ../rules/vector { Vector }
import ../rules/winch { Winch }
import ./brass
import ./ink { Pen, at }

const iron = "#9aa3b8"

pub fn draw_winch(pen: Pen, winch: Winch) {
  lamp = if winch.is_open() { "150 255 140" } else { "255 170 70" }
  draw_chain(pen, winch, lamp)
  for cell in winch.gate { draw_bars(pen, cell, winch.lift()) }

  (x, y) = (winch.plate.x, winch.plate.y)
  ink.glow(pen, winch.plate, 70.0, lamp, if winch.is_pressed { 0.5 } else { 0.2 })
  ink.slab(pen, x - 21.0, y - 21.0, 42.0, 42.0, 6.0, "#0d0c16")
  ink.slab(
    pen,
    x - 18.0,
    y - 18.0,
    36.0,
    36.0,
    5.0,
    if winch.is_pressed { "#4a4658" } else { "#6d6884" },
  )
  ink.ring(pen, winch.plate, 11.0, 4.0, "rgb({lamp})")
}

// A dial that fills as the gate rises. It's on the wall over the plate, or by the gate if the plate
// is on open floor, where it would hide the key.
pub fn draw_progress(pen: Pen, winch: Winch, floor: Floor) {
  if winch.is_open() or winch.lift() == 0.0 { return }
  above = Cell.at(winch.plate).moved(0, -1)
  center = (if floor.is_open(above) { winch.gate[0].moved(-1, 0) } else { above }).center()
  ink.disc(pen, center, 19.0, "#191222")
  pen.begin_path()
  pen.arc(center.x, center.y, 12, -pi / 2.0, tau * winch.lift() - pi / 2.0)
  ink.stroke(pen, 6.0, "#ffaa46")
}

// The chain runs under the floor from the plate to the gate, and creeps along as the gate rises.
fn draw_chain(pen: Pen, winch: Winch, lamp: Str) {
  gate = winch.gate.get(winch.gate.size / 2)?.center() else return
  pen.save()
  pen.set_line_dash([7.0, 8.0])
  pen.line_dash_offset = winch.lift() * -300.0
  ink.line(pen, [winch.plate, at(gate.x, winch.plate.y), gate], 4.0, "rgb({lamp} / 0.28)")
  pen.restore()
}

// The bars draw back into a beam along the top of the tile.
fn draw_bars(pen: Pen, cell: Cell, lift: F64) {
  corner = cell.corner()
  length = (tile - 8.0) * (1.0 - lift)
  ink.slab(pen, corner.x, corner.y, tile, length + 6.0, 0.0, "rgb(5 3 12 / 0.6)")
  if lift == 1.0 { return }
  for offset in [8.0, 24.0, 40.0] {
    top = corner + at(offset, 2.0)
    end = top + at(0.0, length)
    ink.line(pen, [top, end], 5.0, iron)
    ink.polygon(pen, [end - at(5.0, 2.0), end + at(5.0, -2.0), end + at(0.0, 7.0)], iron)
  }

  ink.slab(pen, corner.x, corner.y + length * 0.6, tile, 4.0, 0.0, "#69718a")
  ink.slab(pen, corner.x, corner.y - 1.0, tile, 6.0, 0.0, "#69718a")
}

// Its face shows a key's four teeth, with the one that it cuts in color.
pub fn draw_anvil(pen: Pen, anvil: Anvil) {
  ink.glow(pen, anvil.place, 62.0, "150 170 255", 0.22)
  ink.placed(pen, anvil.place, 0.0, 1.2, () => {
    foot = [
      at(-9.0, 8.0), at(13.0, 8.0), at(9.0, 15.0), at(19.0, 24.0), at(-15.0, 24.0), at(-5.0, 15.0),
    ]
    ink.polygon(pen, foot, "#69718a")
    ink.polygon(pen, [at(-38.0, -16.0), at(-20.0, -17.0), at(-20.0, 3.0)], iron)
    ink.slab(pen, -24.0, -18.0, 52.0, 29.0, 4.0, iron)
    ink.slab(pen, -21.0, -15.0, 46.0, 23.0, 2.5, "#191222")
    for position in 0..4 {
      x = brass.tooth_x(position) - 16.0
      if position == anvil.cut.position {
        tooth = anvil.cut.tooth
        ink.slab(
          pen,
          x,
          -10.0,
          brass.tooth_width,
          brass.tooth_length(tooth) + 1.0,
          1.5,
          brass.enamel(tooth),
        )
      } else {
        ink.disc(pen, at(x + brass.tooth_width / 2.0, -4.0), 1.6, "#69718a")
      }
    }

    ink.line(pen, [at(-18.0, -11.0), at(22.0, -11.0)], 3.5, "#eeb23f")
  })
}

pub fn draw_gem(pen: Pen, place: Vector, seconds: F64) {
  ink.glow(pen, place, 60.0, "110 200 255", 0.38 + 0.12 * (seconds * 3.0).sin())
  ink.placed(pen, place + at(0.0, 2.0 * (seconds * 2.0).sin()), 0.0, 1.0, () => {
    (left, right, point) = (at(-15.0, -4.0), at(15.0, -4.0), at(0.0, 15.0))
    ink.polygon(pen, [left, at(-8.0, -13.0), at(8.0, -13.0), right], "#c9f1ff")
    ink.polygon(pen, [left, right, point], "#3fa4f5")
    ink.polygon(pen, [at(-6.0, -4.0), at(0.0, -13.0), at(6.0, -4.0), point], "#86d6ff")
  })
}
