// One attempt at a dungeon, from the first tick until the key is in a lock or down a drain.
import ./belly { Belly }
import ./event { Event, tells_of_win }
import ./floor { Floor, Gap }
import ./food { accounts_for, are_unbitten, are_uneaten, are_well_kept, is_all_accounted_for }
import ./key { Pose, Teeth, Tooth }
import ./lock { Lock, Refusal }
import ./pilfering { have_had_turns }
import ./plan { Anvil, Plan }
import ./rat { Rat }
import ./scent { Scent }
import ./slime { crawl_speed, flinch_speed }
import ./smell { Smell, are_fresh }
import ./snap
import ./swimming { Helm }
import ./ticks { ticks_per_second }
import ./urge { Poke, Urge, flinch_ticks }
import ./vector { Vector }
import ./winch { Winch }

// A part has one subject, with its step of a tick. Each step claims its own rule and what it leaves
// alone, and a new one will need the same.
part game/smelling, game/jamming, game/poking, game/jars, game/touching
part game/gates, game/docking, game/drains, game/feeding

// The heart has to be this close to eat something, or to fall down it.
const bite_range = 30.0

pub type Fate = swallowed | unlocked(lock: Lock) | drained(drain: Vector)

pub type Game {
  pub readonly floor: Floor,
  pub readonly gaps: List<Gap>,
  pub readonly locks: List<Lock>,
  pub readonly smells: List<Smell>,
  pub readonly rats: List<Rat>,
  pub readonly winch: Winch?,
  pub readonly anvils: List<Anvil>,
  // This is none once the key has picked it up.
  pub readonly gem: Vector?,
  pub readonly belly: Belly,
  pub readonly teeth: Teeth,
  pub readonly fate: Fate = :swallowed,
  pub readonly ticks: Int = 0,
  // The gap that the key is stuck in.
  pub readonly jam: Gap? = none,
  pub readonly last_poke: Poke? = none,
  pub readonly last_rebuff: Rebuff? = none,
}
  // A dungeon is won only at one of its own locks, by the right teeth, entering tip first.
  claim if @fate is :unlocked(lock) {
    @locks.any(own => identical(own, lock))
      and lock.teeth == @teeth
      and lock.is_at_mouth(@belly.key.pose.tip())
      and lock.is_lined_up(@belly.key.pose)
  }
  claim are_fresh(@smells, @floor)
  claim are_well_kept(@smells, @rats)
  // Once the game is over, nothing changes how it ended.
  claim every pub method {
    if old @fate is not :swallowed { identical(self, old self) }
  }
  // Nothing makes a wrong key fit, except an anvil that it touches.
  claim every pub method {
    identical(@locks, old @locks) and identical(@anvils, old @anvils)
  }
  claim every pub method { @is_cut_only_by_anvils(old @teeth) }

pub fn Game.new(plan: Plan) -> Game {
  claim result.fate is :swallowed and result.teeth == plan.teeth
  claim result.locks.map(lock => lock.teeth) == plan.locks

  floor = plan.floor()
  rats = plan.rats()
  var smells = plan.lures().map(((lure, place)) => Smell(floor, lure, place, :loose))
    + plan.jars().map(((lure, place)) => Smell(floor, lure, place, :sealed))
  for number, route in plan.routes {
    if route.food is some(food) {
      smells.push(Smell(floor, food, rats[number].place, :carried(number)))
    }
  }

  Game {
    floor,
    gaps: floor.gaps(),
    locks: plan.placed_locks(),
    smells,
    rats,
    winch: plan.winch(),
    anvils: plan.anvils(),
    gem: plan.gem(),
    belly: Belly(plan.start(), 0.0),
    teeth: plan.teeth,
  }
}

pub fn Game.pose(self) -> Pose { @belly.key.pose }
pub fn Game.heart(self) -> Vector { @belly.slime.heart }
pub fn Game.seconds(self) -> F64 { F64(@ticks) / F64(ticks_per_second) }

spec fn Game.is_over(self, smell: Smell) -> Bool { @heart().distance_to(smell.place) < bite_range }

// No tick skips a step, whatever the player and the slime are doing. Each of these rules is spelled
// out beside the step that keeps it.
spec fn Game.is_a_tick_after(self, before: Game, helm: Helm) -> Bool {
  @ticks == before.ticks + 1
    and @has_noted_poke(helm.stroke == :forward, aged(before.last_poke))
    and @has_touched_things(before.gem)
    and @has_wound_gate(before.winch, before.floor)
    and have_had_turns(@rats, before.rats, @smells, @belly)
    and @has_tried_locks()
    and @has_met_drains(before.smells)
    and is_all_accounted_for(@smells, before.smells, @paddled(helm))
}

// Moves the game on by a tick, and returns what happened.
pub fn Game.advance(edit self, helm: Helm) -> List<Event> {
  spec was_on = old @fate is :swallowed
  claim if was_on { @is_a_tick_after(old self, helm) }
  claim tells_of_win(result) == (was_on and @fate is :unlocked(_))

  // A flinching slime eats nothing.
  claim if @is_flinching() { are_uneaten(@smells, old @smells) }

  // The key snaps only when it's asked to, and ends the tick square unless the move was refused.
  spec should_snap = was_on and helm.squares_up
  claim snap.square_up.calls.size == if should_snap { 1 } else { 0 }
  claim if should_snap {
    snap.is_squared_from(@belly.key, old @pose(), @locks) or Belly.advance returned false
  }

  var events = List<Event>()
  if @fate is not :swallowed { return events }

  @ticks += 1
  @age_poke()

  // If the belly refuses a tick, the slime and the key just stay where they were.
  has_moved = @belly.advance(@floor, @gaps, @locks, @wanted_velocity(), helm, @seconds())
  if has_moved and helm.squares_up { events.push(:squared) }
  @note_jam(edit events)
  if helm.stroke == :forward {
    @poke(edit events)
    @crack_jars(edit events)
  }

  @touch_things(edit events)
  @wind_gate(edit events)
  pilfering.move_rats(edit @rats, edit @smells, @floor, @belly, edit events)
  @try_locks(edit events)
  if @fate is :swallowed { @fall_down_drain(edit events) }
  spec unfed = @smells
  if @fate is :swallowed { @feed(edit events) }

  // No step but feeding bites anything, and none moves a drain.
  proof food.feeding_adds_up(@smells, unfed, old @smells, @paddled(helm))
  prove @is_over_drain(unfed) == @is_over_drain(old @smells)
  events
}
