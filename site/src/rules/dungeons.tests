import random
import ./floor { Cell }
import ./game { Game }
import ./helpers { mash, middle_of }
import ./pilot
import ./scent { Scent }
import ./slime { Slime, crawl_speed }
import ./swimming { Helm }

fn start(name: Str) -> Game {
  Game(all.first_where(plan => plan.name == name) else panic("no dungeon is called {name}"))
}

test "the slime starts clear of the walls" {
  game = Game(all[each(0..all.size)])
  expect game.belly.slime.skin.points.all(point => game.floor.is_open(Cell.at(point)))
}

test "no two dungeons have the same name, or they'd share their medals" {
  expect Set.of(all.map(plan => plan.name)).size == all.size
}

// A game finds its gaps once, with the gate shut.
test "no gate makes or removes a gap as it opens" {
  plan = all[each(0..all.size)]
  expect plan.floor().gaps() == plan.floor_without_gate().gaps()
}

test "no wall is in a rat's way, so it runs the whole of its path" {
  plan = all[each(0..all.size)]
  floor = plan.floor_without_gate()
  expect plan.rats().all(rat => {
    List
      .filled_by(rat.path.size - 1, i => floor.is_clear(rat.path[i], rat.path[i + 1], 20.0))
      .all(is_clear => is_clear)
  })
}

test "in every dungeon, a key that only rides along goes down a drain" {
  var game = Game(all[each(0..all.size)])
  pilot.steer(edit game, it => pilot.ride(it), _ => false)
  expect game.fate is :drained(_)
}

// A key that lies another way meets a rat at another time, or not at all.
test "in the Kitchens, riding along opens no gate and ends in a drain, however the key is lying" {
  var game = Game(all[each(8..all.size)])
  turning_ticks = 7 * each(0..16)
  pilot.steer(edit game, _ => Helm { turn: :right }, it => it.ticks == turning_ticks)
  pilot.steer(edit game, _ => Helm {}, _ => false)
  expect game.fate is :drained(_) and game.winch?.is_open() != true
}

test "the first dungeon is won by waiting for the cheese, and swimming up" {
  var game = start("The Pantry")
  pilot.steer(edit game, _ => Helm {}, it => it.seconds() > 10.0)
  pilot.steer(edit game, it => pilot.dock(it, it.locks[0]), _ => false)
  expect game.fate is :unlocked(_) and game.last_poke is none
}

fn catch_in_passing(edit game: Game) {
  lock = game.locks[0]
  pilot.steer(edit game, it => pilot.ride(it), it => it.heart().distance_to(lock.mouth) < 120.0)
  pilot.steer(edit game, it => pilot.dock(it, lock), _ => false)
}

test "the lock in Mind the Gap can be caught in passing, without a poke" {
  var game = start("Mind the Gap")
  catch_in_passing(edit game)
  expect game.fate is :unlocked(_) and game.last_poke is none
}

fn take_gem(edit game: Game) {
  if game.gem is some(place) { pilot.touch(edit game, place) }
}

fn pass(edit game: Game, column: Int, row: Int) { pilot.herd_to(edit game, middle_of(column, row)) }

fn crack(edit game: Game, column: Int, row: Int) { pilot.crack(edit game, middle_of(column, row)) }

fn rob(edit game: Game, rat: Int, column: Int, row: Int) {
  pilot.rob(edit game, rat, middle_of(column, row))
}

fn wait_for_gate(edit game: Game) {
  pilot.steer(edit game, _ => Helm {}, it => it.winch?.is_open() == true)
}

fn fetch_gem(edit game: Game) {
  place = game.gem else return
  pilot.steer(edit game, it => pilot.reach_for(it, place), it => it.gem is none)
}

// Plays a dungeon to its end, by way of its gem.
fn play(name: Str) -> Game {
  var game = start(name)
  match name {
    "Mind the Gap" => {
      take_gem(edit game)
      pass(edit game, 18, 10)
      catch_in_passing(edit game)
    }
    "The Winch" => pilot.open_gate(edit game)
    "The Locksmith's Floor" => {
      pilot.touch(edit game, game.anvils[0].place)
      take_gem(edit game)
      pilot.touch(edit game, game.anvils[2].place)
      pilot.touch(edit game, game.anvils[3].place)
    }
    "The Sewers" => {
      pass(edit game, 8, 9)
      pass(edit game, 14, 5)
      pass(edit game, 21, 6)
    }
    "The Vault" => {
      pilot.touch(edit game, game.anvils[0].place)
      pilot.open_gate(edit game)
      take_gem(edit game)
      pilot.touch(edit game, game.anvils[1].place)
    }
    "The Larder" => {
      crack(edit game, 10, 6)
      crack(edit game, 10, 4)
      fetch_gem(edit game)
      crack(edit game, 11, 2)
      pilot.dock_at_dinner(edit game, game.locks[0])
    }
    "Stop, Thief!" => {
      fetch_gem(edit game)
      rob(edit game, 0, 10, 9)
      pilot.dock_at_dinner(edit game, game.locks[0])
    }
    "The Scullery" => {
      rob(edit game, 0, 15, 4)
      wait_for_gate(edit game)
      fetch_gem(edit game)
      pilot.dock_at_dinner(edit game, game.locks[0])
    }
    "The Great Kitchen" => {
      crack(edit game, 8, 3)
      anvil = game.anvils[0].place
      pilot.steer(edit game, it => pilot.reach_for(it, anvil), it => it.teeth[2] == :tall)
      crack(edit game, 15, 5)
      wait_for_gate(edit game)
      rob(edit game, 1, 15, 10)
      fetch_gem(edit game)
      crack(edit game, 8, 12)
      pilot.dock_at_dinner(edit game, game.locks[1])
    }
    else => {}
  }

  take_gem(edit game)
  pilot.finish(edit game)
  game
}

test "every dungeon can be won, with its gem and under par" {
  plan = all[each(0..all.size)]
  game = play(plan.name)
  expect game.fate is :unlocked(_)
  expect plan.gem() is not none and game.gem is none
  expect game.seconds() < F64(plan.par_seconds)
}

test "jars and rats are enough to steer the slime through the Kitchens, without a poke" {
  game = play(all[each(8..all.size)].name)
  expect game.fate is :unlocked(_) and game.last_poke is none
}

test "The Scullery has no gap, and its gate rises if the rat is robbed any time in four seconds" {
  var game = start("The Scullery")
  seconds = each(9.0, 10.0, 11.0, 12.0, 13.0)
  pilot.steer(edit game, _ => Helm { stroke: :backward }, it => it.seconds() >= seconds)
  pilot.steer(edit game, _ => Helm { stroke: :forward }, it => it.rats[0].is_dazed())
  wait_for_gate(edit game)
  expect game.gaps.is_empty() and game.winch?.is_open() == true
}

test "only the last dungeon's hint speaks of the last door" {
  expect all.find_where(plan => plan.hint.contains("last door")) == 11 and all.size == 12
}

test "no anvil can spoil the key for good: some lock's every tooth can still be had" {
  plan = all[each(0..all.size)]
  expect plan.locks.any(wanted => [0, 1, 2, 3].all(position => {
    cuts = plan.cuts.filter(cut => cut.position == position).map(cut => cut.tooth)
    if cuts.is_empty() {
      plan.teeth[position] == wanted[position]
    } else {
      cuts.has(wanted[position])
    }
  }))
}

test "a slime that only crawls over the plate leaves the gate shut, and never smells the ham" {
  var game = start("The Winch")
  pilot.steer(edit game, it => pilot.ride(it), _ => false)
  expect game.winch?.lift() == 0.0
  expect game.smells.map(smell => smell.lure) == [:drain, :drain, :ham]
  expect game.strengths()[1..] == [0, 0]
}

test "jamming the slime on the plate opens the gate, and then it smells the ham" {
  var game = start("The Winch")
  pilot.open_gate(edit game)
  expect game.jam is not none and game.urge() == :follow(2)
  pilot.finish(edit game)
  expect game.fate is :unlocked(_)
}

// The skin ripples all the time, so it stands still only if a tick was refused.
test "a player who mashes the keys never freezes the slime, or gets the key into a wall" {
  set_time_limit(120s)
  var game = Game(all[each(0..all.size)]), dice = random.new(each(0..4))
  mash(edit game, edit dice, seconds: 90.0, longest: 60, (edit it, helm) => {
    before = copy it.belly.slime.skin.points
    _ = it.advance(helm)
    if it.fate is not :swallowed { return }
    expect it.belly.slime.skin.points != before
    expect it.pose().beads().all(bead => it.floor.eject(bead, 13.0) == bead)
  })
}

// Only the heart crawls here, with no key to hold it back.
test "from all over each dungeon, a slime that follows a smell gets to it, and by a short way" {
  set_time_limit(120s)
  plan = all[each(0..all.size)]
  floor = plan.floor_without_gate()
  starts = floor.cells().filter(cell => floor.is_open(cell)).chunks(23).map(cells => cells[0])
  places = (plan.lures() + plan.jars()).map(lure => lure.1) + plan.rats().flat_map(rat => rat.path)
  for place in places {
    scent = Scent(floor, place)
    for cell in starts {
      var slime = Slime(cell.center())

      // It takes 94 ticks to crawl across a tile from corner to corner.
      for _ in 0..100 * scent.trail(floor, cell.center()).size {
        if slime.heart.distance_to(place) < 30.0 { break }
        slime.crawl(floor, scent.bearing(floor, slime.heart) * crawl_speed)
      }

      expect slime.heart.distance_to(place) < 30.0
    }
  }
}

// These are from before the Kitchens. A change to the physics would put saved times out of step.
test "the pilot wins each of the first eight dungeons on the very tick that it always has" {
  ticks = all[..8].map(plan => play(plan.name).ticks)
  expect ticks == [475, 898, 2321, 519, 1414, 1705, 1083, 2622]
}

// A digest of where the key and the slime are on every tick of a minute of random play.
fn digest_of_play(plan: Plan, squares_up: fn(Game) -> Bool) -> u64 {
  var game = Game(plan), dice = random.new(7), digest = u64(0)
  mash(edit game, edit dice, seconds: 60.0, longest: 60, (edit it, helm) => {
    events = it.advance(Helm { ..helm, squares_up: squares_up(it) })
    (key, slime) = (it.belly.key, it.belly.slime)
    places = [key.pose.center, key.velocity, slime.heart, slime.skin.point(it.ticks)]
    numbers = places.flat_map(at => [at.x, at.y]) + [key.pose.angle, key.spin, F64(events.size)]
    for number in numbers { digest = (digest *% 1099511628211) +% number.bits() }
  })

  digest
}

// These are from before the key could be squared up.
test "an attempt with no squaring up plays as it always has, to the last bit of every tick" {
  set_time_limit(120s)
  expect all.map(plan => digest_of_play(plan, _ => false)) == [
    15465815621259370806, 7173752194749854590, 7614675373633859897, 2840529332394333560,
    13104501723074150841, 7030397635397226663, 3791068111330960785, 18411442817874897296,
    271277210028731827, 5649614966225181165, 12501404479238324178, 2118455199455340226,
  ]
}

// These are from before a key could turn about its tip.
test "an attempt that squares up anywhere but at a keyhole matches its digest of every tick" {
  set_time_limit(120s)
  digests = all.map(plan => digest_of_play(plan, game => {
    game.ticks % 37 == 0 and not game.locks.any(lock => lock.is_at_mouth(game.pose().tip()))
  }))

  expect digests == [
    16399965365308303894, 2287262271375278039, 11224397200206605999, 17981719129296916092,
    12781223154084879157, 12516213289003369372, 11406855559373971615, 8910349759474742011,
    11468571135214809898, 1335264324572207477, 7426316051315476629, 7500223671698509410,
  ]
}
