// Paddling into the skin, which makes the slime flinch.
part of game

// The skin is numb for this many ticks after a poke, and always for this far round a keyhole.
const numb_ticks = 32
const numb_range = 52.0

spec fn Game.is_flinching(self) -> Bool {
  @last_poke is some(poke) and poke.ticks_ago < flinch_ticks
}

// A poke is a tick older, until it's too old to matter.
spec fn aged(last: Poke?) -> Poke? {
  poke = try last
  if poke.ticks_ago < flinch_ticks { Poke { ..poke, ticks_ago: poke.ticks_ago + 1 } } else { poke }
}

fn Game.age_poke(edit self) {
  if edit @last_poke is some(poke) and poke.ticks_ago < flinch_ticks { poke.ticks_ago += 1 }
}

// Paddling the tip into the skin is a poke, unless the skin is numb from the last one or is by a
// keyhole. It turns the slime away from that spot, however the key is facing.
spec fn Game.has_noted_poke(self, is_paddling: Bool, last: Poke?) -> Bool {
  is_numb = last is some(poke) and poke.ticks_ago < numb_ticks
  if is_paddling
      and not is_numb
      and @belly.key.skin_at_tip(@belly.slime.skin) is some(spot)
      and not @locks.any(lock => lock.mouth.distance_to(spot) < numb_range) {
    identical(@last_poke, some(Poke { ticks_ago: 0, spot, away: (@heart() - spot).unit() }))
  } else {
    identical(@last_poke, last)
  }
}

fn Game.poke(edit self, edit events: List<Event>) {
  require @fate is :swallowed

  claim @has_noted_poke(true, old @last_poke)
  claim identical(self, Game { ..old self, last_poke: @last_poke, belly: @belly })
  claim identical(@pose(), old @pose()) and identical(@belly.key.spin, old @belly.key.spin)
  claim tells_of_win(events) == old tells_of_win(events)

  if @last_poke is some(poke) and poke.ticks_ago < numb_ticks { return }
  spot = @belly.key.skin_at_tip(@belly.slime.skin) else return
  if @locks.any(lock => lock.mouth.distance_to(spot) < numb_range) { return }
  @last_poke = Poke { ticks_ago: 0, spot, away: (@heart() - spot).unit() }
  @belly.rebound(spot)
  events.push(:poked(spot))
}
