// A pressure plate that winds up a gate, for as long as the slime lies on it.
import ./floor { Cell }
import ./vector { Vector }

// This is longer than the slime takes to crawl over a plate, so it has to be held there.
const winding_ticks = 480

type Wound = Int where 0 <= it <= winding_ticks

pub type Winch {
  pub readonly plate: Vector,
  pub readonly gate: List<Cell>,
  pub readonly is_pressed: Bool = false,
  wound: Wound = 0,
}

pub fn Winch.new(plate: Vector, gate: List<Cell>) -> Winch { Winch { plate, gate } }

pub fn Winch.is_open(self) -> Bool { @wound == winding_ticks }

// How far up the gate is, from 0 to 1.
pub fn Winch.lift(self) -> F64 { F64(@wound) / F64(winding_ticks) }

// A gate that isn't yet up rises a notch in each tick that its plate is pressed, and otherwise
// sinks three.
pub spec fn Winch.is_a_tick_after(self, before: Winch, is_pressed: Bool) -> Bool {
  change = if before.is_open() { 0 } else if is_pressed { 1 } else { -3 }
  @wound == max(before.wound + change, 0)
    and @is_pressed == is_pressed
    and identical((@plate, @gate), (before.plate, before.gate))
}

// Moves on by a tick. A gate that's let go too soon sinks again.
pub fn Winch.turn(edit self, is_pressed: Bool) {
  claim @is_a_tick_after(old self, is_pressed)

  // An open gate stays open, so it can never come down on the slime.
  claim if old @is_open() { @is_open() }
  claim if not is_pressed { @is_open() == old @is_open() }

  @is_pressed = is_pressed
  if @is_open() { return }
  @wound = if is_pressed { @wound + 1 } else { max(@wound - 3, 0) }
}
