// Winding up the gate, and what changes once it has opened.
part of game

// The winch has turned once, and is pressed if the slime is lying on its plate. No wall or gate
// has given way, unless the winch is fully wound.
spec fn Game.has_wound_gate(self, winch: Winch?, floor: Floor) -> Bool {
  before = winch else return @winch is none and identical(@floor, floor)
  @winch is some(now)
    and now.is_a_tick_after(before, @belly.slime.skin.surrounds(before.plate))
    and (now.is_open() or identical(@floor, floor))
}

spec fn are_same_but_for_scent(now: [Smell], before: [Smell]) -> Bool {
  now.size == before.size
    and every i, smell in before { identical(now[i], Smell { ..smell, scent: now[i].scent }) }
}

fn Game.wind_gate(edit self, edit events: List<Event>) {
  claim @has_wound_gate(old @winch, old @floor) and are_same_but_for_scent(@smells, old @smells)
  claim identical(self, Game { ..old self, winch: @winch, floor: @floor, smells: @smells })
  claim tells_of_win(events) == old tells_of_win(events)

  edit winch = @winch else return
  was_open = winch.is_open()
  winch.turn(@belly.slime.skin.surrounds(winch.plate))
  if was_open or not winch.is_open() { return }

  // Smells that the gate had shut in now spread through it.
  for cell in winch.gate { @floor.clear(cell) }
  for edit smell in @smells { smell.scent = Scent(@floor, smell.place) }
  events.push(:gate_opened(winch.gate))
}
