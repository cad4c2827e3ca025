// What the player is holding down.
import ./rules/swimming { Helm }

pub type Control = left | right | forward | backward

// Letters go by their place on the keyboard, so that they form a cluster in any layout.
pub table control_for(code: Str) -> Control? {
  "ArrowLeft" or "KeyA"  => :left
  "ArrowRight" or "KeyD" => :right
  "ArrowUp" or "KeyW"    => :forward
  "ArrowDown" or "KeyS"  => :backward
  else                   => none
}

// Each control is filed under whatever holds it, since two keys can hold the same one.
var held = Map<Text, Control>()

pub fn hold(holder: Str, control: Control) { @held[holder] = control }
pub fn release(holder: Str) { _ = @held.swap_remove(holder) }
pub fn release_all() { @held = Map() }
pub fn is_held(control: Control) -> Bool { @held.any((_, other) => other == control) }

// Opposite controls cancel out.
pub fn helm() -> Helm {
  Helm {
    turn: match (is_held(:left), is_held(:right)) {
      (true, false) => :left
      (false, true) => :right
      else => :straight
    },
    stroke: match (is_held(:forward), is_held(:backward)) {
      (true, false) => :forward
      (false, true) => :backward
      else => :drift
    },
  }
}
