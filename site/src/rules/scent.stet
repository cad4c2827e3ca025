// How a smell spreads. It goes round walls and never through them, and fades with the distance.
import ./floor { Cell, Floor, around }
import ./vector { Vector }

// Distances are in tenths of a tile.
const straight_step = 10
const diagonal_step = 14

// A smell has half its strength at this distance.
const half_distance = 60

// For each cell, how far it is to crawl to the source, or none if there's no way.
pub type Scent { source: Vector, distances: List<Int?> }

pub fn Scent.new(floor: Floor, source: Vector) -> Scent {
  Scent { source, distances: distances_to(floor, Cell.at(source)) }
}

// It's just as it would be if it had spread from this source, over this floor, a moment ago.
pub spec fn Scent.is_fresh(self, floor: Floor, source: Vector) -> Bool {
  identical(self, Scent { source, distances: distances_to(floor, Cell.at(source)) })
}

// Spreading is too slow to do in every tick, and is needed only when the source changes tiles.
pub fn Scent.move_to(edit self, floor: Floor, source: Vector) {
  proved require @is_fresh(floor, @source)
  claim @is_fresh(floor, source)

  if Cell.at(source) != Cell.at(@source) { @distances = distances_to(floor, Cell.at(source)) }
  @source = source
}

fn distances_to(floor: Floor, source: Cell) -> List<Int?> {
  var distances: List<Int?> = List.filled(floor.columns * floor.rows, none)
  var pending = Deque<(Cell, Int)>()
  pending.push_back((source, 0))
  while pending.pop_front() is some((cell, distance)) {
    index = floor.index_of(cell) else panic("an open cell is on the plan")
    if distances[index] is some(known) and known <= distance { continue }
    distances[index] = distance
    for (next, length) in steps_from(floor, cell) { pending.push_back((next, distance + length)) }
  }

  distances
}

// The cells that are one step away, each with the step's length. No step cuts a corner.
fn steps_from(floor: Floor, cell: Cell) -> List<(Cell, Int)> {
  around.filter_map(((right, down)) => {
    next = cell.moved(right, down)
    crossed = [next, cell.moved(right, 0), cell.moved(0, down)]
    if not crossed.all(it => floor.is_open(it)) { return none }
    (next, if right == 0 or down == 0 { straight_step } else { diagonal_step })
  })
}

fn Scent.distance_at(self, floor: Floor, cell: Cell) -> Int? {
  @distances[try floor.index_of(cell)]
}

// How strong the smell is at a point, if it's `potency` at its source.
pub fn Scent.strength_at(self, floor: Floor, point: Vector, potency: Size) -> Size {
  distance = @distance_at(floor, Cell.at(point)) else return 0
  potency * half_distance / (half_distance + distance)
}

// The first `limit` stops on the shortest way from a point to the source.
pub fn Scent.trail(self, floor: Floor, from: Vector, limit: Int = 1000) -> List<Vector> {
  var stops = List<Vector>(), cell = Cell.at(from)
  while stops.size < limit and @next_cell(floor, cell) is some(next) {
    stops.push(next.center())
    cell = next
  }

  stops
}

// Of equally short ways, this takes the one that points most directly at the source.
fn Scent.next_cell(self, floor: Floor, cell: Cell) -> Cell? {
  distance = try @distance_at(floor, cell)
  shortest = steps_from(floor, cell)
    .filter(((next, length)) => @distance_at(floor, next) == distance - length)
  shortest.map(step => step.0).min_by(next => next.center().distance_to(@source))
}

// The unit vector to crawl along from a point, which aims at the furthest nearby stop in sight.
pub fn Scent.bearing(self, floor: Floor, from: Vector) -> Vector {
  stops = @trail(floor, from, limit: 4)
  nearest = stops.first() else return (@source - from).unit()
  aim = stops.last_where(stop => floor.is_clear(from, stop, 20.0)) else nearest
  (aim - from).unit()
}
