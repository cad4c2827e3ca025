// A mouse or fingers that are held on the dungeon itself.
import ../rules/vector { Vector }

data Pointer { id: Int, pixel: Vector }

// These are in the order that they went down.
var pointers: List<Pointer> = []

// The pixel of the canvas to steer toward, which is the newest pointer's.
pub live pixel: Vector? = @pointers.last()?.pixel

pub fn press(event: PointerEvent) {
  lift(event)
  @pointers.push(Pointer { id: event.id, pixel: pixel_of(event) })
}

pub fn move(event: PointerEvent) {
  index = @pointers.find_where(it => it.id == event.id) else return
  @pointers[index].pixel = pixel_of(event)
}

pub fn lift(event: PointerEvent) { @pointers.retain(it => it.id != event.id) }
pub fn lift_all() { @pointers = [] }

fn pixel_of(event: PointerEvent) -> Vector { Vector { x: event.x, y: event.y } }
