// How a dungeon is written down. Its map has a character for each tile:
//
//     #  wall       S  the slime         m c h k  things to eat
//     .  floor      O  a drain           1 2 3    locks, which are set in walls
//     =  a gate     _  its plate        w x y z  anvils
//     *  the gem                         M C H K  the same, sealed in jars
import ./floor { Cell, Floor, around, tile }
import ./key { Cut, Teeth }
import ./lock { Lock }
import ./rat { Rat }
import ./vector { Vector }
import ./winch { Winch }

// Anything that the slime can smell. It takes `bites` ticks to eat.
pub table Lure | mark: u8 | label: Str | potency: Size | bites: Int {
  mushroom     | 'm'      | "mushroom" | 400           | 240
  drain        | 'O'      | "drain"    | 450           | 1
  cheese       | 'c'      | "cheese"   | 700           | 420
  ham          | 'h'      | "ham"      | 1000          | 300
  cake         | 'k'      | "cake"     | 1500          | 300
}

pub type Food = Lure where it != :drain

pub data Anvil { place: Vector, cut: Cut }

// The corners of a rat's path, each as a column and a row. It starts at the first, with this food.
pub data Route { corners: List<(Int, Int)>, food: Food? = none }

pub data Plan {
  name: Text,
  hint: Text,
  // The time to beat for a medal.
  par_seconds: Int = 60,
  teeth: Teeth,
  // The locks and the anvils' cuts are in the order of their marks.
  locks: List<Teeth>,
  cuts: List<Cut> = [],
  routes: List<Route> = [],
  map: List<Text>,
}

const lock_marks = "123"
const anvil_marks = "wxyz"

pub fn Plan.floor(self) -> Floor { Floor(@map, solid: "#=" + lock_marks) }
pub fn Plan.floor_without_gate(self) -> Floor { Floor(@map, solid: "#" + lock_marks) }

pub fn Plan.cells_marked(self, mark: u8) -> List<Cell> {
  var found = List<Cell>()
  for row, line in @map {
    for column, other in line.bytes {
      if other == mark { found.push(Cell { column, row }) }
    }
  }

  found
}

fn Plan.only_cell(self, mark: u8) -> Cell {
  [cell] = @cells_marked(mark) else panic("the map has just one {Char(mark)}")
  cell
}

pub fn Plan.start(self) -> Vector { @only_cell('S').center() }

pub fn Plan.lures(self) -> List<(Lure, Vector)> {
  Lure.all.flat_map(lure => @cells_marked(lure.mark).map(cell => (lure, cell.center())))
}

pub fn Plan.jars(self) -> List<(Lure, Vector)> {
  foods = Lure.all.filter(lure => lure != :drain)
  foods.flat_map(food => @cells_marked(food.mark.upper_ascii()).map(cell => (food, cell.center())))
}

pub fn Plan.rats(self) -> List<Rat> {
  @routes.map(route => Rat(route.corners.map(((column, row)) => Cell { column, row }.center())))
}

// Each lock faces the floor that's beside it.
pub fn Plan.placed_locks(self) -> List<Lock> {
  floor = @floor()
  List.filled_by(@locks.size, i => {
    cell = @only_cell(lock_marks[i])
    side = around[..4].first_where(((right, down)) => floor.is_open(cell.moved(right, down)))
    (right, down) = side else panic("a lock has floor beside it")
    inward = Vector { x: F64(-right), y: F64(-down) }
    Lock { mouth: cell.center() - inward * (tile / 2.0), inward, teeth: @locks[i] }
  })
}

pub fn Plan.winch(self) -> Winch? {
  plate = try @cells_marked('_').first()
  Winch(plate.center(), @cells_marked('='))
}

pub fn Plan.anvils(self) -> List<Anvil> {
  List.filled_by(@cuts.size, i => Anvil {
    place: @only_cell(anvil_marks[i]).center(),
    cut: @cuts[i],
  })
}

pub fn Plan.gem(self) -> Vector? { @cells_marked('*').first()?.center() }
