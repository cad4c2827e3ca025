// What the player is holding down.
import ./rules/key { Pose }
import ./rules/swimming { Helm }
import ./rules/vector { Vector }

pub type Control = left | right | forward | backward

// Each control is filed under whatever holds it, since two keys can hold the same one.
var held = Map<Text, Control>()

// A pointer that's held down on the dungeon, and the pixel that it's at.
pub data Pointer { id: Int, pixel: Vector }

// These are in the order that they went down, and the newest one steers.
var pointers: List<Pointer> = []

pub live pointer: Pointer? = @pointers.last()

pub fn hold(holder: Str, control: Control) { @held[holder] = control }
pub fn release(holder: Str) { _ = @held.swap_remove(holder) }
pub fn is_held(control: Control) -> Bool { @held.any((_, other) => other == control) }

pub fn press_pointer(id: Int, pixel: Vector) {
  lift_pointer(id)
  @pointers.push(Pointer { id, pixel })
}

pub fn move_pointer(id: Int, pixel: Vector) {
  index = @pointers.find_where(it => it.id == id) else return
  @pointers[index].pixel = pixel
}

pub fn lift_pointer(id: Int) { @pointers.retain(it => it.id != id) }
pub fn lift_pointers() { @pointers = [] }

pub fn release_all() {
  @held = Map()
  lift_pointers()
}

// `aim` is the place in the dungeon that the pointer is held on. The key swims there, unless it's
// there already or a control is held too.
pub fn helm(pose: Pose, aim: Vector?) -> Helm {
  if @held.is_empty() and aim is some(place) and place.distance_to(pose.center) > 20.0 {
    return Helm.toward(pose, place - pose.center)
  }

  // Opposite controls cancel out.
  Helm {
    turn: match (is_held(:left), is_held(:right)) {
      (true, false) => :left
      (false, true) => :right
      else => :straight
    },
    stroke: match (is_held(:forward), is_held(:backward)) {
      (true, false) => :forward
      (false, true) => :backward
      else => :drift
    },
  }
}
