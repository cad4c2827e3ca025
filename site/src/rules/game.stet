// One attempt at a dungeon, from the first tick until the key is in a lock or down a drain.
import ./belly { Belly }
import ./event { Event, tells_of_win }
import ./floor { Floor, Gap }
import ./food { accounts_for, are_unbitten, are_well_kept, feeding_adds_up }
import ./key { Pose, Teeth, Tooth }
import ./lock { Lock, Refusal }
import ./pilfering { has_had_turn, is_out_of_reach }
import ./plan { Anvil, Lure, Plan }
import ./rat { Rat }
import ./scent { Scent }
import ./slime { Slime, crawl_speed, flinch_speed }
import ./smell { Smell, are_fresh }
import ./swimming { Helm, Swimmer }
import ./ticks { ticks_per_second }
import ./urge { Poke, Urge, flinch_ticks }
import ./vector { Vector }
import ./winch { Winch }

// The heart has to be this close to eat something, or to fall down it.
const bite_range = 30.0

// The skin is numb for this many ticks after a poke, and always for this far round a keyhole.
const numb_ticks = 32
const numb_range = 52.0

// The key has to come this close to an anvil or a gem.
const touch_range = 16.0

// A lock rattles for this many ticks after it has refused the key.
pub const rattle_ticks = 60

pub data Rebuff { lock: Lock, reason: Refusal, tick: Int }

pub type Fate = swallowed | unlocked(lock: Lock) | drained(drain: Vector)

pub type Game {
  pub readonly floor: Floor,
  pub readonly gaps: List<Gap>,
  pub readonly locks: List<Lock>,
  pub readonly smells: List<Smell>,
  pub readonly rats: List<Rat>,
  pub readonly winch: Winch?,
  pub readonly anvils: List<Anvil>,
  // This is none once the key has picked it up.
  pub readonly gem: Vector?,
  pub readonly belly: Belly,
  pub readonly teeth: Teeth,
  pub readonly fate: Fate = :swallowed,
  pub readonly ticks: Int = 0,
  // The gap that the key is stuck in.
  pub readonly jam: Gap? = none,
  pub readonly last_poke: Poke? = none,
  pub readonly last_rebuff: Rebuff? = none,
}
  // A dungeon is won only at one of its own locks, by the right teeth, entering tip first.
  claim if @fate is :unlocked(lock) {
    @locks.any(own => identical(own, lock))
      and lock.teeth == @teeth
      and lock.is_at_mouth(@belly.key.pose.tip())
      and lock.is_lined_up(@belly.key.pose)
  }
  claim are_fresh(@smells, @floor)
  claim are_well_kept(@smells, @rats)
  // Once the game is over, nothing changes how it ended.
  claim every pub method {
    if old @fate is not :swallowed { identical(self, old self) }
  }
  // Nothing makes a wrong key fit, except an anvil that it touches.
  claim every pub method {
    identical(@locks, old @locks) and identical(@anvils, old @anvils)
  }
  claim every pub method { @is_cut_only_by_anvils(old @teeth) }

pub fn Game.new(plan: Plan) -> Game {
  claim result.fate is :swallowed and result.teeth == plan.teeth
  claim result.locks.map(lock => lock.teeth) == plan.locks

  floor = plan.floor()
  rats = plan.rats()
  var smells = plan.lures().map(((lure, place)) => Smell(floor, lure, place, :loose))
    + plan.jars().map(((lure, place)) => Smell(floor, lure, place, :sealed))
  for number, route in plan.routes {
    if route.food is some(food) {
      smells.push(Smell(floor, food, rats[number].place, :carried(number)))
    }
  }

  Game {
    floor,
    gaps: floor.gaps(),
    locks: plan.placed_locks(),
    smells,
    rats,
    winch: plan.winch(),
    anvils: plan.anvils(),
    gem: plan.gem(),
    belly: Belly(plan.start(), 0.0),
    teeth: plan.teeth,
  }
}

pub fn Game.pose(self) -> Pose { @belly.key.pose }
pub fn Game.heart(self) -> Vector { @belly.slime.heart }
pub fn Game.seconds(self) -> F64 { F64(@ticks) / F64(ticks_per_second) }

// How strong each smell is where the slime is.
pub fn Game.strengths(self) -> List<Size> {
  // Sealed food has no smell, and the rest smells the same whether or not a rat has it.
  claim result.size == @smells.size and every i, smell in @smells {
    unsealed = smell.scent.strength_at(@floor, @heart(), smell.lure.potency)
    result[i] == if smell.keeping == :sealed { 0 } else { unsealed }
  }

  @smells.map(smell => smell.strength_at(@floor, @heart()))
}

pub fn Game.urge(self) -> Urge {
  claim urge.obeys(result, @strengths(), @last_poke)
  claim if result is :follow(index) { @smells[index].keeping != :sealed }

  urge.choose(@strengths(), @last_poke)
}

// The smell that the slime is following.
pub fn Game.craving(self) -> read Smell? {
  :follow(index) = @urge() else return none
  @smells[index]
}

// The smell that it's following, or that it would be if it weren't flinching.
pub fn Game.strongest_smell(self) -> read Smell? {
  :follow(index) = urge.choose(@strengths(), none) else return none
  @smells[index]
}

// The velocity that the slime is trying for.
fn Game.wanted_velocity(self) -> Vector {
  match @urge() {
    :rest => Vector {}
    :flee(away) => {
      worn_off = F64(@last_poke?.ticks_ago else 0) / F64(flinch_ticks)
      away * (flinch_speed * (1.0 - 0.8 * worn_off))
    }
    :follow(index) => {
      smell = @smells[index]
      eagerness = min(@heart().distance_to(smell.place) / bite_range, 1.0)
      smell.scent.bearing(@floor, @heart()) * (crawl_speed * eagerness)
    }
  }
}

// Moves the game on by a tick, and returns what happened. Each step claims its own rule, and the
// claims here say that no tick skips a step, whatever the player and the slime are doing.
pub fn Game.advance(edit self, helm: Helm) -> List<Event> {
  spec was_on = old @fate is :swallowed
  claim if was_on { @ticks == old @ticks + 1 }
  claim if was_on {
    @has_noted_poke(helm.stroke == :forward, aged(old @last_poke))
  }

  // The key snaps only when it's asked to. Then nothing turns it again in that tick, which leaves
  // it square unless the belly refused to move at all.
  claim Swimmer.snap_to.calls.size == if was_on and helm.squares_up { 1 } else { 0 }
  claim if was_on and helm.squares_up {
    @belly.is_squared_from(old @pose(), @locks) or Belly.advance returned false
  }

  claim if was_on { @has_touched_things(old @gem) }
  claim if was_on { @has_wound_gate(old @winch, old @floor) }

  // A right key that's lined up in a keyhole is let in on that very tick, even if it's coasting.
  claim if was_on {
    (@fate is :unlocked(_)) == @locks.any(lock => lock.answer(@pose(), @teeth) == :opens)
  }

  // The page saves a win when it hears of it, so it hears of each one, and of no other.
  claim tells_of_win(result) == (was_on and @fate is :unlocked(_))

  // Any other tick that leaves the heart over a drain is the last, even in the middle of a flinch.
  claim if was_on and @fate is not :unlocked(_) {
    (@fate is :drained(_)) == @is_over_drain(old @smells)
  }

  // A flinching slime eats nothing.
  claim if @is_flinching() {
    @smells.size == old @smells.size and every i, smell in old @smells {
      @smells[i].lure == smell.lure and @smells[i].bites_left == smell.bites_left
    }
  }

  // No food is copied or lost. A piece goes only with its last bite, and the rest keep their order.
  claim if was_on {
    any gone in 0..=old @smells.size { accounts_for(@smells, old @smells, gone, @paddled(helm)) }
  }

  claim if was_on {
    (every smell in @smells { is_out_of_reach(smell, @belly) })
      and @rats.size == old @rats.size
      and every i, rat in old @rats { has_had_turn(@rats[i], rat, @belly) }
  }

  var events = List<Event>()
  if @fate is not :swallowed { return events }

  @ticks += 1
  if edit @last_poke is some(poke) and poke.ticks_ago < flinch_ticks { poke.ticks_ago += 1 }

  // If the belly refuses a tick, the slime and the key just stay where they were.
  has_moved = @belly.advance(@floor, @gaps, @locks, @wanted_velocity(), helm, @seconds())
  if has_moved and helm.squares_up { events.push(:squared) }
  @note_jam(edit events)
  if helm.stroke == :forward {
    @poke(edit events)
    @crack_jars(edit events)
  }

  // Nothing is bitten before the slime feeds. Saying so after each step keeps the proof quick.
  spec thrust = @paddled(helm)
  prove are_unbitten(@smells, old @smells, thrust)
  @touch_things(edit events)
  @wind_gate(edit events)
  prove are_unbitten(@smells, old @smells, thrust)
  pilfering.move_rats(edit @rats, edit @smells, @floor, @belly, edit events)
  prove are_unbitten(@smells, old @smells, thrust)
  @try_locks(edit events)
  prove @is_over_drain(@smells) == @is_over_drain(old @smells)
  spec unfed = @smells
  if @fate is :swallowed { @feed(edit events) }
  proof feeding_adds_up(@smells, unfed, old @smells, thrust)
  prove identical(thrust, @paddled(helm))
  events
}

// How the key is lying, if it's being paddled forward.
spec fn Game.paddled(self, helm: Helm) -> Pose? {
  if helm.stroke == :forward { @pose() } else { none }
}

// A jammed slime bounces, so a jam begins when it strains and goes on while the key is caught.
fn Game.note_jam(edit self, edit events: List<Event>) {
  require @fate is :swallowed

  claim identical(self, Game { ..old self, jam: @jam })
  claim tells_of_win(events) == old tells_of_win(events)

  if @jam is some(gap) and @belly.is_caught_in(gap) { return }
  @jam = @belly.jam(@gaps)
  if @jam is some(gap) { events.push(:jammed(gap)) }
}

spec fn Game.is_flinching(self) -> Bool {
  @last_poke is some(poke) and poke.ticks_ago < flinch_ticks
}

// A poke is a tick older, until it's too old to matter.
spec fn aged(last: Poke?) -> Poke? {
  poke = try last
  if poke.ticks_ago < flinch_ticks { Poke { ..poke, ticks_ago: poke.ticks_ago + 1 } } else { poke }
}

// Paddling the tip into the skin is a poke, unless the skin is numb from the last one or is by a
// keyhole. It turns the slime away from that spot, however the key is facing.
spec fn Game.has_noted_poke(self, is_paddling: Bool, last: Poke?) -> Bool {
  is_numb = last is some(poke) and poke.ticks_ago < numb_ticks
  if is_paddling
      and not is_numb
      and @belly.key.skin_at_tip(@belly.slime.skin) is some(spot)
      and not @locks.any(lock => lock.mouth.distance_to(spot) < numb_range) {
    identical(@last_poke, some(Poke { ticks_ago: 0, spot, away: (@heart() - spot).unit() }))
  } else {
    identical(@last_poke, last)
  }
}

fn Game.poke(edit self, edit events: List<Event>) {
  require @fate is :swallowed

  claim @has_noted_poke(true, old @last_poke)
  claim identical(self, Game { ..old self, last_poke: @last_poke, belly: @belly })
  claim identical(@pose(), old @pose()) and identical(@belly.key.spin, old @belly.key.spin)
  claim tells_of_win(events) == old tells_of_win(events)

  if @last_poke is some(poke) and poke.ticks_ago < numb_ticks { return }
  spot = @belly.key.skin_at_tip(@belly.slime.skin) else return
  if @locks.any(lock => lock.mouth.distance_to(spot) < numb_range) { return }
  @last_poke = Poke { ticks_ago: 0, spot, away: (@heart() - spot).unit() }
  @belly.rebound(spot)
  events.push(:poked(spot))
}

spec fn cracked_by(pose: Pose, smell: Smell) -> Smell {
  if smell.is_jar_at_tip(pose) { Smell { ..smell, keeping: :loose } } else { smell }
}

fn Game.crack_jars(edit self, edit events: List<Event>) {
  require @fate is :swallowed

  claim @smells.size == old @smells.size
    and every i, smell in old @smells { identical(@smells[i], cracked_by(@pose(), smell)) }
  claim identical(self, Game { ..old self, smells: @smells })
  claim tells_of_win(events) == old tells_of_win(events)

  pose = @pose()
  for at, edit smell in @smells {
    invariant @smells.size == old @smells.size and every i, before in old @smells {
      identical(@smells[i], if i < at { cracked_by(pose, before) } else { before })
    }

    if smell.is_jar_at_tip(pose) {
      smell.keeping = :loose
      events.push(:cracked(smell.place))
    }
  }
}

spec fn Game.is_on_anvil(self, position: Int, tooth: Tooth) -> Bool {
  any anvil in @anvils {
    anvil.cut.position == position
      and anvil.cut.tooth == tooth
      and @pose().touches(anvil.place, touch_range)
  }
}

spec fn Game.is_cut_only_by_anvils(self, before: Teeth) -> Bool {
  every i in 0..4 { @teeth[i] == before[i] or @is_on_anvil(i, @teeth[i]) }
}

// If the key is on this anvil, the tooth has its cut, or that of another anvil that the key is on.
spec fn Game.has_been_cut_by(self, anvil: Anvil) -> Bool {
  position = anvil.cut.position
  not @pose().touches(anvil.place, touch_range) or @is_on_anvil(position, @teeth[position])
}

spec fn Game.has_touched_things(self, gem: Vector?) -> Bool {
  is_taken = gem is some(place) and @pose().touches(place, touch_range)
  identical(@gem, if is_taken { none } else { gem })
    and every anvil in @anvils { @has_been_cut_by(anvil) }
}

// It's the key that has to touch an anvil or a gem. The slime just slides over them.
fn Game.touch_things(edit self, edit events: List<Event>) {
  require @fate is :swallowed

  claim @has_touched_things(old @gem) and @is_cut_only_by_anvils(old @teeth)
  claim identical(self, Game { ..old self, teeth: @teeth, gem: @gem })
  claim tells_of_win(events) == old tells_of_win(events)

  pose = @pose()
  for at, anvil in @anvils {
    invariant every done in @anvils[..at] { @has_been_cut_by(done) }

    if pose.touches(anvil.place, touch_range) and @teeth[anvil.cut.position] != anvil.cut.tooth {
      @teeth[anvil.cut.position] = anvil.cut.tooth
      events.push(:recut(anvil))
    }
  }

  if @gem is some(place) and pose.touches(place, touch_range) {
    events.push(:took_gem(place))
    @gem = none
  }
}

// The winch has turned once, and is pressed if the slime is lying on its plate. No wall or gate
// has given way, unless the winch is fully wound.
spec fn Game.has_wound_gate(self, winch: Winch?, floor: Floor) -> Bool {
  before = winch else return @winch is none and identical(@floor, floor)
  @winch is some(now)
    and now.is_a_tick_after(before, @belly.slime.skin.surrounds(before.plate))
    and (now.is_open() or identical(@floor, floor))
}

spec fn are_same_but_for_scent(now: [Smell], before: [Smell]) -> Bool {
  now.size == before.size
    and every i, smell in before { identical(now[i], Smell { ..smell, scent: now[i].scent }) }
}

fn Game.wind_gate(edit self, edit events: List<Event>) {
  claim @has_wound_gate(old @winch, old @floor) and are_same_but_for_scent(@smells, old @smells)
  claim identical(self, Game { ..old self, winch: @winch, floor: @floor, smells: @smells })
  claim tells_of_win(events) == old tells_of_win(events)

  edit winch = @winch else return
  was_open = winch.is_open()
  winch.turn(@belly.slime.skin.surrounds(winch.plate))
  if was_open or not winch.is_open() { return }

  // Smells that the gate had shut in now spread through it.
  for cell in winch.gate { @floor.clear(cell) }
  for edit smell in @smells { smell.scent = Scent(@floor, smell.place) }
  events.push(:gate_opened(winch.gate))
}

fn Game.try_locks(edit self, edit events: List<Event>) {
  require @fate is :swallowed

  // The right key is never turned away.
  claim (@fate is :unlocked(_))
    == old @locks.any(lock => lock.answer(@belly.key.pose, @teeth) == :opens)
  claim identical(self, Game { ..old self, fate: @fate, last_rebuff: @last_rebuff })
  claim @fate is not :drained(_)
  claim tells_of_win(events) == (old tells_of_win(events) or @fate is :unlocked(_))

  if @locks.first_where(lock => lock.answer(@belly.key.pose, @teeth) == :opens) is some(lock) {
    @fate = :unlocked(lock)
    events.push(:unlocked(lock))
    return
  }

  if @rebuff() is not none { return }
  for lock in @locks {
    :refuses(reason) = lock.answer(@pose(), @teeth) else continue
    @last_rebuff = Rebuff { lock, reason, tick: @ticks }
    events.push(:refused(lock))
  }
}

// The refusal that a lock is still rattling from.
pub fn Game.rebuff(self) -> Rebuff? {
  rebuff = try @last_rebuff
  if @ticks - rebuff.tick < rattle_ticks { rebuff } else { none }
}

spec fn Game.is_over(self, smell: Smell) -> Bool { @heart().distance_to(smell.place) < bite_range }

spec fn Game.is_over_drain(self, smells: [Smell]) -> Bool {
  any i in 0..smells.size { smells[i].lure == :drain and @is_over(smells[i]) }
}

// The slime eats only what it came for, but it falls down any drain.
fn Game.feed(edit self, edit events: List<Event>) {
  require @fate is :swallowed

  claim (@fate is :drained(_)) == @is_over_drain(old @smells)
  claim if @is_flinching() { identical(@smells, old @smells) }
  claim any gone in 0..=old @smells.size { accounts_for(@smells, old @smells, gone, none) }
  claim identical(self, Game { ..old self, fate: @fate, smells: @smells })
  claim @fate is not :unlocked(_) and tells_of_win(events) == old tells_of_win(events)

  // It takes one bite of the smell that it's following, once it's there and if that's loose, and
  // touches no other.
  spec before = old @smells
  claim if @fate is :swallowed
      and old @urge() is :follow(index)
      and @is_over(before[index])
      and before[index].keeping == :loose {
    bitten = Smell { ..before[index], bites_left: before[index].bites_left - 1 }
    if bitten.bites_left == 0 {
      identical(@smells, before[..index] + before[index + 1..])
    } else {
      identical(@smells, before[..index] + [bitten] + before[index + 1..])
    }
  } else {
    identical(@smells, before)
  }

  prove accounts_for(@smells, before, before.size, none)
  heart = @heart()
  for smell in @smells {
    if smell.lure == :drain and heart.distance_to(smell.place) < bite_range {
      @fate = :drained(smell.place)
      events.push(:drained)
      return
    }
  }

  index = @meal() else return
  @smells[index].bites_left -= 1
  if @smells[index].bites_left == 0 { events.push(:ate(@smells.remove(index).place)) }
  prove accounts_for(
    @smells,
    before,
    if @smells.size < before.size { index } else { before.size },
    none,
  )
}

// Which of the smells the slime is eating. It can't get a bite of what a rat is carrying.
pub fn Game.meal(self) -> Int? {
  :follow(index) = @urge() else return none
  if @smells[index].keeping != :loose { return none }
  if @heart().distance_to(@smells[index].place) < bite_range { index } else { none }
}
