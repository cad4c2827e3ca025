// The floor and the walls. They don't move, so they're painted once and then copied to each frame.
import browser
import random
import ../rules/floor { Cell, Floor, around, tile }
import ../rules/rat { Rat }
import ../rules/vector { Vector }
import ./ink { Pen, at }
import ./rats { draw_prints }

// The picture has this much rock round the plan, and this many pixels to each of the world's.
const margin = tile * 2.0
const sharpness = 2.0

pub fn paint(floor: Floor, residents: [Rat]) -> HTMLCanvasElement? {
  canvas = try document.create_element("canvas").as<HTMLCanvasElement>()
  canvas.width = ((floor.size().x + 2.0 * margin) * sharpness).to_int_clamped(1, 8000)
  canvas.height = ((floor.size().y + 2.0 * margin) * sharpness).to_int_clamped(1, 8000)
  pen = try canvas.get_context("2d")
  draw(pen, floor, residents)

  // A browser that resets its graphics hands each canvas back blank.
  canvas.on_contextrestored(_ => draw(pen, floor, residents))
  canvas
}

fn draw(pen: Pen, floor: Floor, residents: [Rat]) {
  pen.scale(sharpness, sharpness)
  pen.translate(margin, margin)

  var dice = random.new(7)
  (open, solid) = (floor.cells().filter(it => floor.is_open(it)), rock_round(floor))
  for cell in open { flagstone(pen, cell, edit dice) }
  for rat in residents { draw_prints(pen, rat.path) }
  for cell in open { wall_shadows(pen, floor, cell) }
  for cell in solid { bricks(pen, cell, depth_in_rock(floor, cell), edit dice) }
  for cell in open { wall_edges(pen, floor, cell) }
}

pub fn show(pen: Pen, picture: HTMLCanvasElement) {
  (width, height) = (F64(picture.width) / sharpness, F64(picture.height) / sharpness)
  pen.draw_image(picture, -margin, -margin, width, height)
}

fn rock_round(floor: Floor) -> List<Cell> {
  var cells = List<Cell>()
  for row in -2..floor.rows + 2 {
    for column in -2..floor.columns + 2 {
      if not floor.is_open(Cell { column, row }) { cells.push(Cell { column, row }) }
    }
  }

  cells
}

// How many tiles it is to the floor, up to 3.
fn depth_in_rock(floor: Floor, cell: Cell) -> Int {
  for depth in 1..3 {
    if around.any(((right, down)) => floor.is_open(cell.moved(right * depth, down * depth))) {
      return depth
    }
  }

  3
}

fn flagstone(pen: Pen, cell: Cell, edit dice: random.Rng) {
  corner = cell.corner()
  ink.slab(pen, corner.x, corner.y, tile, tile, 0.0, "#15131f")
  color = "hsl({245 + dice.below(20)} 17% {14.0 + dice.float() * 3.5}%)"
  ink.slab(pen, corner.x + 1.2, corner.y + 1.2, tile - 2.4, tile - 2.4, 5.0, color)
  for _ in 0..4 {
    speck = corner + at(5.0 + dice.float() * 38.0, 5.0 + dice.float() * 38.0)
    ink.disc(pen, speck, 0.6 + dice.float() * 1.2, "rgb(190 180 255 / 0.06)")
  }

  if dice.below(9) == 0 {
    crack = List.filled_by(4, i => corner + at(2.0 + F64(i) * 9.0, 12.0 + dice.float() * 18.0))
    ink.line(pen, crack, 1.2, "#15131f")
  }
}

// The ends of each side of a tile that touches a wall, and the way into the room from it.
fn walled_sides(floor: Floor, cell: Cell) -> List<(Vector, Vector, Vector)> {
  around[..4].filter_map(((right, down)) => {
    if floor.is_open(cell.moved(right, down)) { return none }
    outward = at(F64(right), F64(down))
    middle = cell.center() + outward * (tile / 2.0)
    half = outward.across() * (tile / 2.0)
    (middle - half, middle + half, outward * -1.0)
  })
}

fn wall_shadows(pen: Pen, floor: Floor, cell: Cell) {
  for (from, to, inward) in walled_sides(floor, cell) {
    for reach in [5.0, 11.0, 19.0] {
      shade = [from, to, to + inward * reach, from + inward * reach]
      ink.polygon(pen, shade, "rgb(4 2 12 / 0.2)")
    }
  }
}

fn wall_edges(pen: Pen, floor: Floor, cell: Cell) {
  for (from, to, _) in walled_sides(floor, cell) { ink.line(pen, [from, to], 3.0, "#77739c") }
}

// Two courses of bricks, which get darker with their depth in the rock.
fn bricks(pen: Pen, cell: Cell, depth: Int, edit dice: random.Rng) {
  corner = cell.corner()
  if depth == 3 { return }
  lightness = if depth == 1 { 30.0 } else { 11.0 }
  ink.slab(pen, corner.x, corner.y, tile, tile, 0.0, "hsl(245 22% {lightness * 0.5}%)")

  half = tile / 2.0
  whole = if cell.column % 2 == 0 { 0.0 } else { half }
  for (x, y, width) in [(0.0, whole, tile), (0.0, half - whole, half), (half, half - whole, half)] {
    hue = if dice.below(16) == 0 { 175 } else { 232 + dice.below(20) }
    color = "hsl({hue} 19% {lightness * (0.85 + dice.float() * 0.3)}%)"
    (left, top) = (corner.x + x + 1.2, corner.y + y + 1.2)
    ink.slab(pen, left, top, width - 2.4, half - 2.4, 3.5, color)
    ink.slab(
      pen,
      left + 2.0,
      top + 1.0,
      width - 6.4,
      2.0,
      1.0,
      "rgb(255 255 255 / {lightness / 400.0})",
    )
  }
}
