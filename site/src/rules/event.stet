// What can happen in a tick.
import ./floor { Cell, Gap }
import ./lock { Lock }
import ./plan { Anvil }
import ./vector { Vector }

// Something that's worth a sound or a splash.
pub type Event =
  | squared
  | poked(spot: Vector)
  | ate(place: Vector)
  | cracked(place: Vector)
  | stole(place: Vector)
  | dropped(place: Vector)
  | jammed(gap: Gap)
  | gate_opened(gate: List<Cell>)
  | recut(anvil: Anvil)
  | took_gem(place: Vector)
  | refused(lock: Lock)
  | unlocked(lock: Lock)
  | drained

// The page saves a win when it hears of it, so it has to hear of each one, and of no other.
pub spec fn tells_of_win(events: [Event]) -> Bool { events.any(event => event is :unlocked(_)) }
