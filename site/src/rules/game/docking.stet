// Trying the key in the locks.
part of game

// A lock rattles for this many ticks after it has refused the key.
pub const rattle_ticks = 60

pub data Rebuff { lock: Lock, reason: Refusal, tick: Int }

// A right key that's lined up in a keyhole is let in on that very tick, even if it's coasting.
spec fn Game.has_tried_locks(self) -> Bool {
  (@fate is :unlocked(_)) == @locks.any(lock => lock.answer(@pose(), @teeth) == :opens)
}

fn Game.try_locks(edit self, edit events: List<Event>) {
  require @fate is :swallowed

  claim @has_tried_locks()
  claim identical(self, Game { ..old self, fate: @fate, last_rebuff: @last_rebuff })
  claim @fate is not :drained(_)
  claim tells_of_win(events) == (old tells_of_win(events) or @fate is :unlocked(_))

  if @locks.first_where(lock => lock.answer(@belly.key.pose, @teeth) == :opens) is some(lock) {
    @fate = :unlocked(lock)
    events.push(:unlocked(lock))
    return
  }

  if @rebuff() is not none { return }
  for lock in @locks {
    :refuses(reason) = lock.answer(@pose(), @teeth) else continue
    @last_rebuff = Rebuff { lock, reason, tick: @ticks }
    events.push(:refused(lock))
  }
}

// The refusal that a lock is still rattling from.
pub fn Game.rebuff(self) -> Rebuff? {
  rebuff = try @last_rebuff
  if @ticks - rebuff.tick < rattle_ticks { rebuff } else { none }
}
