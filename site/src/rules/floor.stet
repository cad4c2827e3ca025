// The floor plan of a dungeon: which tiles can be crawled over, and how the rest push back.
import ./vector { Vector }

pub const tile = 48.0

pub data Cell { column: Int, row: Int }

pub fn Cell.at(point: Vector) -> Cell {
  Cell { column: tile_number(point.x), row: tile_number(point.y) }
}

fn tile_number(distance: F64) -> Int { (distance / tile).floor().to_int_clamped(-1000, 1000) }

pub fn Cell.corner(self) -> Vector { Vector { x: F64(@column), y: F64(@row) } * tile }
pub fn Cell.center(self) -> Vector { @corner() + Vector { x: tile, y: tile } / 2.0 }

pub fn Cell.moved(self, right: Int, down: Int) -> Cell {
  Cell { column: @column + right, row: @row + down }
}

fn Cell.nearest_point(self, point: Vector) -> Vector {
  corner = @corner()
  Vector {
    x: point.x.clamp(corner.x, corner.x + tile),
    y: point.y.clamp(corner.y, corner.y + tile),
  }
}

// A doorway that's one tile wide. `axis` is the unit vector through it, east or south.
pub data Gap { center: Vector, axis: Vector }

pub type Floor { pub readonly columns: Int, pub readonly rows: Int, open: List<Bool> }

// The plan has a line of text for each row of tiles.
pub fn Floor.new(plan: [Text], solid: Str = "#") -> Floor {
  columns = plan.first()?.size else 0
  if plan.any(line => line.size != columns) { panic("a plan's rows are all the same length") }
  open = plan.flat_map(line => line.bytes.map(mark => not solid.has(mark)))
  Floor { columns, rows: plan.size, open }
}

pub fn Floor.size(self) -> Vector { Cell { column: @columns, row: @rows }.corner() }

pub fn Floor.cells(self) -> List<Cell> {
  List.filled_by(@open.size, i => Cell { column: i % @columns, row: i / @columns })
}

// Where a cell comes in `cells`, if it's on the plan.
pub fn Floor.index_of(self, cell: Cell) -> Int? {
  if not (0 <= cell.column < @columns and 0 <= cell.row < @rows) { return none }
  cell.row * @columns + cell.column
}

// Everything beyond the plan is solid rock.
pub fn Floor.is_open(self, cell: Cell) -> Bool { @index_of(cell) is some(index) and @open[index] }

pub fn Floor.clear(edit self, cell: Cell) {
  @open[@index_of(cell) else panic("only a cell on the plan is cleared")] = true
}

pub fn Floor.gaps(self) -> List<Gap> {
  @cells().filter_map(cell => {
    if not @is_open(cell) { return none }
    if @is_pinched(cell, 0, 1) {
      return Gap { center: cell.center(), axis: Vector { x: 1.0 } }
    }

    if @is_pinched(cell, 1, 0) {
      return Gap { center: cell.center(), axis: Vector { y: 1.0 } }
    }

    none
  })
}

fn Floor.is_pinched(self, cell: Cell, right: Int, down: Int) -> Bool {
  not @is_open(cell.moved(right, down)) and not @is_open(cell.moved(-right, -down))
}

// Where a disc ends up once the walls have pushed it out. Its radius is at most a tile.
pub fn Floor.eject(self, point: Vector, radius: F64) -> Vector {
  var center = if @is_open(Cell.at(point)) { point } else { @nearest_open_point(point) }
  cell = Cell.at(center)

  // Faces come before corners, so that a disc slides over the seams of a straight wall.
  for (right, down) in around {
    neighbor = cell.moved(right, down)
    if @is_open(neighbor) { continue }
    surface = neighbor.nearest_point(center)
    if center.distance_to(surface) < radius {
      center = surface + (center - surface).unit() * radius
    }
  }

  center
}

// The sum of the pushes of all the walls that are within a tile of a point. They cancel out in the
// middle of a gap.
pub fn Floor.crowding(self, point: Vector) -> Vector {
  var total = Vector {}
  for (right, down) in around {
    neighbor = Cell.at(point).moved(right, down)
    if @is_open(neighbor) { continue }
    away = point - neighbor.nearest_point(point)
    total += away.unit() * max(0.0, tile - away.length())
  }

  total
}

// The steps to a cell's neighbors, with the straight ones first.
pub const around = [(1, 0), (-1, 0), (0, 1), (0, -1), (1, 1), (1, -1), (-1, 1), (-1, -1)]

// A point that's deep in the rock has no open tile near it, and stays where it is.
fn Floor.nearest_open_point(self, point: Vector) -> Vector {
  cell = Cell.at(point)
  neighbors = around.map(((right, down)) => cell.moved(right, down)).filter(it => @is_open(it))

  // Each candidate is just inside its tile, so that it has a direction from the wall.
  candidates = neighbors.map(it => it.nearest_point(point).mix(it.center(), 0.001))
  candidates.min_by(it => it.distance_to(point)) else point
}

// Whether a disc could travel in a straight line between two points without touching a wall.
pub fn Floor.is_clear(self, from: Vector, to: Vector, radius: F64) -> Bool {
  steps = (from.distance_to(to) / 10.0).to_int_clamped(0, 1000) + 1
  for step in 1..=steps {
    point = from.mix(to, F64(step) / F64(steps))
    if @eject(point, radius) != point { return false }
  }

  true
}
