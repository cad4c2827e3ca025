// One attempt at a dungeon, from the first tick until the key is in a lock or down a drain.
import ./belly { Belly }
import ./event { Event, tells_of_win }
import ./floor { Floor, Gap }
import ./food { accounts_for, are_unbitten, are_well_kept, feeding_adds_up }
import ./key { Pose, Teeth, Tooth }
import ./lock { Lock, Refusal }
import ./pilfering { has_had_turn, is_out_of_reach }
import ./plan { Anvil, Lure, Plan }
import ./rat { Rat }
import ./scent { Scent }
import ./slime { Slime, crawl_speed, flinch_speed }
import ./smell { Smell, are_fresh }
import ./swimming { Helm, Swimmer }
import ./ticks { ticks_per_second }
import ./urge { Poke, Urge, flinch_ticks }
import ./vector { Vector }
import ./winch { Winch }

part game/smelling, game/jamming, game/poking, game/jars, game/touching
part game/gates, game/docking, game/feeding

pub type Fate = swallowed | unlocked(lock: Lock) | drained(drain: Vector)

pub type Game {
  pub readonly floor: Floor,
  pub readonly gaps: List<Gap>,
  pub readonly locks: List<Lock>,
  pub readonly smells: List<Smell>,
  pub readonly rats: List<Rat>,
  pub readonly winch: Winch?,
  pub readonly anvils: List<Anvil>,
  // This is none once the key has picked it up.
  pub readonly gem: Vector?,
  pub readonly belly: Belly,
  pub readonly teeth: Teeth,
  pub readonly fate: Fate = :swallowed,
  pub readonly ticks: Int = 0,
  // The gap that the key is stuck in.
  pub readonly jam: Gap? = none,
  pub readonly last_poke: Poke? = none,
  pub readonly last_rebuff: Rebuff? = none,
}
  // A dungeon is won only at one of its own locks, by the right teeth, entering tip first.
  claim if @fate is :unlocked(lock) {
    @locks.any(own => identical(own, lock))
      and lock.teeth == @teeth
      and lock.is_at_mouth(@belly.key.pose.tip())
      and lock.is_lined_up(@belly.key.pose)
  }
  claim are_fresh(@smells, @floor)
  claim are_well_kept(@smells, @rats)
  // Once the game is over, nothing changes how it ended.
  claim every pub method {
    if old @fate is not :swallowed { identical(self, old self) }
  }
  // Nothing makes a wrong key fit, except an anvil that it touches.
  claim every pub method {
    identical(@locks, old @locks) and identical(@anvils, old @anvils)
  }
  claim every pub method { @is_cut_only_by_anvils(old @teeth) }

pub fn Game.new(plan: Plan) -> Game {
  claim result.fate is :swallowed and result.teeth == plan.teeth
  claim result.locks.map(lock => lock.teeth) == plan.locks

  floor = plan.floor()
  rats = plan.rats()
  var smells = plan.lures().map(((lure, place)) => Smell(floor, lure, place, :loose))
    + plan.jars().map(((lure, place)) => Smell(floor, lure, place, :sealed))
  for number, route in plan.routes {
    if route.food is some(food) {
      smells.push(Smell(floor, food, rats[number].place, :carried(number)))
    }
  }

  Game {
    floor,
    gaps: floor.gaps(),
    locks: plan.placed_locks(),
    smells,
    rats,
    winch: plan.winch(),
    anvils: plan.anvils(),
    gem: plan.gem(),
    belly: Belly(plan.start(), 0.0),
    teeth: plan.teeth,
  }
}

pub fn Game.pose(self) -> Pose { @belly.key.pose }
pub fn Game.heart(self) -> Vector { @belly.slime.heart }
pub fn Game.seconds(self) -> F64 { F64(@ticks) / F64(ticks_per_second) }

// Moves the game on by a tick, and returns what happened. Each step claims its own rule, and the
// claims here say that no tick skips a step, whatever the player and the slime are doing.
pub fn Game.advance(edit self, helm: Helm) -> List<Event> {
  spec was_on = old @fate is :swallowed
  claim if was_on { @ticks == old @ticks + 1 }
  claim if was_on {
    @has_noted_poke(helm.stroke == :forward, aged(old @last_poke))
  }

  // The key snaps only when it's asked to. Then nothing turns it again in that tick, which leaves
  // it square unless the belly refused to move at all.
  claim Swimmer.snap_to.calls.size == if was_on and helm.squares_up { 1 } else { 0 }
  claim if was_on and helm.squares_up {
    @belly.is_squared_from(old @pose(), @locks) or Belly.advance returned false
  }

  claim if was_on { @has_touched_things(old @gem) }
  claim if was_on { @has_wound_gate(old @winch, old @floor) }

  // A right key that's lined up in a keyhole is let in on that very tick, even if it's coasting.
  claim if was_on {
    (@fate is :unlocked(_)) == @locks.any(lock => lock.answer(@pose(), @teeth) == :opens)
  }

  // The page saves a win when it hears of it, so it hears of each one, and of no other.
  claim tells_of_win(result) == (was_on and @fate is :unlocked(_))

  // Any other tick that leaves the heart over a drain is the last, even in the middle of a flinch.
  claim if was_on and @fate is not :unlocked(_) {
    (@fate is :drained(_)) == @is_over_drain(old @smells)
  }

  // A flinching slime eats nothing.
  claim if @is_flinching() {
    @smells.size == old @smells.size and every i, smell in old @smells {
      @smells[i].lure == smell.lure and @smells[i].bites_left == smell.bites_left
    }
  }

  // No food is copied or lost. A piece goes only with its last bite, and the rest keep their order.
  claim if was_on {
    any gone in 0..=old @smells.size { accounts_for(@smells, old @smells, gone, @paddled(helm)) }
  }

  claim if was_on {
    (every smell in @smells { is_out_of_reach(smell, @belly) })
      and @rats.size == old @rats.size
      and every i, rat in old @rats { has_had_turn(@rats[i], rat, @belly) }
  }

  var events = List<Event>()
  if @fate is not :swallowed { return events }

  @ticks += 1
  if edit @last_poke is some(poke) and poke.ticks_ago < flinch_ticks { poke.ticks_ago += 1 }

  // If the belly refuses a tick, the slime and the key just stay where they were.
  has_moved = @belly.advance(@floor, @gaps, @locks, @wanted_velocity(), helm, @seconds())
  if has_moved and helm.squares_up { events.push(:squared) }
  @note_jam(edit events)
  if helm.stroke == :forward {
    @poke(edit events)
    @crack_jars(edit events)
  }

  // Nothing is bitten before the slime feeds. Saying so after each step keeps the proof quick.
  spec thrust = @paddled(helm)
  prove are_unbitten(@smells, old @smells, thrust)
  @touch_things(edit events)
  @wind_gate(edit events)
  prove are_unbitten(@smells, old @smells, thrust)
  pilfering.move_rats(edit @rats, edit @smells, @floor, @belly, edit events)
  prove are_unbitten(@smells, old @smells, thrust)
  @try_locks(edit events)
  prove @is_over_drain(@smells) == @is_over_drain(old @smells)
  spec unfed = @smells
  if @fate is :swallowed { @feed(edit events) }
  proof feeding_adds_up(@smells, unfed, old @smells, thrust)
  prove identical(thrust, @paddled(helm))
  events
}
