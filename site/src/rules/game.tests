import math { pi }
import random
import ./dungeons
import ./floor { Cell }
import ./helpers { any_helm, keepings, mash, run }
import ./pilot
import ./swimming { Stroke, Turn }

fn corridor() -> Game {
  Game(Plan {
    name: "Test",
    hint: "",
    teeth: [:tall; 4],
    locks: [],
    map: [
      "######################",
      "#....................#",
      "#..h......S.c......O.#",
      "#....................#",
      "######################",
    ],
  })
}

fn hall(map_row: Text) -> Game {
  open = "#...................#"
  map: List<Text> = [open, open, open, open, map_row, open, open, open, open]
  Game(Plan { name: "Test", hint: "", teeth: [:tall; 4], locks: [], map })
}

fn heading(game: Game, direction: Vector) -> Helm { Helm.toward(game.pose(), direction) }

// Swims one way until something happens, or for five seconds.
fn swim(edit game: Game, direction: Vector, stroke: Stroke = :forward) -> List<Event> {
  for _ in 0..300 {
    helm = heading(game, direction)
    events = game.advance(if helm.stroke == :drift { helm } else { Helm { ..helm, stroke } })
    if not events.is_empty() { return events }
  }

  []
}

const north = Vector { y: -1.0 }
const east = Vector { x: 1.0 }

test "left alone, the slime eats the strongest smell first, and ends down the drain" {
  var game = corridor()

  // The ham is 7 tiles off, the cheese 2 and the drain 9.
  expect game.smells.map(smell => smell.lure) == [:drain, :cheese, :ham]
  expect game.strengths() == [450 * 6 / 15, 700 * 6 / 8, 1000 * 6 / 13]

  events = run(edit game, Helm {}, 3000)
  (cheese, ham) = (Vector { x: 600.0, y: 120.0 }, Vector { x: 168.0, y: 120.0 })
  expect events == [:ate(cheese), :ate(ham), :drained]
  expect game.fate == :drained(Vector { x: 936.0, y: 120.0 })
}

test "a far smell wins if it's strong enough" {
  var game = hall("#k........S..m......#")
  _ = run(edit game, Helm {}, 120)
  expect game.heart().x < 504.0 - 60.0
}

test "with nothing to smell, the slime stays where it is" {
  var game = hall("#.........S.........#")
  _ = run(edit game, Helm {}, 120)
  expect game.heart() == Vector { x: 504.0, y: 216.0 }
}

test "a poke sends the slime the other way, and then it goes back to its smell" {
  var game = hall("#.........S.......c.#")
  direction = each(north, north * -1.0, Vector { x: 1.0 })
  expect swim(edit game, direction) is [:poked(_)]

  before = game.heart()
  _ = run(edit game, Helm {}, 74)
  expect (game.heart() - before).dot(direction) < -70.0
  expect game.urge() is :flee(_)

  _ = run(edit game, Helm {}, 1)
  expect game.urge() == :follow(0)
}

test "backing into the skin isn't a poke" {
  var game = hall("#.........S.........#")
  expect run(edit game, Helm { stroke: :backward }, 300).is_empty()
}

test "an anvil recuts one tooth when the key touches it, and not when only the slime does" {
  map: List<Text> = [".......", "...w...", ".......", "...S...", ".......", "...*...", "......."]
  cuts: List<key.Cut> = [key.Cut { position: 2, tooth: :short }]
  var game = Game(Plan { name: "Test", hint: "", teeth: [:tall; 4], locks: [], cuts, map })
  expect run(edit game, Helm {}, 30).is_empty()

  expect swim(edit game, north) == [:recut(game.anvils[0])]
  expect game.teeth == [:tall, :tall, :short, :tall] and game.gem is not none
}

test "each anvil makes its own cut" {
  map: List<Text> = [".......", "...w...", ".......", "...S...", ".......", "...x...", "......."]
  cuts: List<key.Cut> = [
    key.Cut { position: 0, tooth: :short },
    key.Cut { position: 3, tooth: :middle },
  ]
  var game = Game(Plan { name: "Test", hint: "", teeth: [:tall; 4], locks: [], cuts, map })
  expect swim(edit game, north * -1.0) is [:recut(_)]
    and game.teeth == [:tall, :tall, :tall, :middle]
  expect swim(edit game, north) is [:recut(_)] and game.teeth == [:short, :tall, :tall, :middle]
}

test "any part of the key picks up the gem, from 16 pixels away" {
  var game = hall("#.........S.........#")

  // These are the tip, the bow and each side, with the way out from there.
  (edge, outward) = each(
    (east * 46.0, east),
    (east * -46.0, east * -1.0),
    (north * 13.0, north),
    (north * -13.0, north * -1.0),
  )
  (distance, is_taken) = each((15.5, true), (16.5, false))
  game.gem = game.pose().center + edge + outward * distance
  _ = game.advance(Helm {})
  expect (game.gem is none) == is_taken
}

test "the gem is picked up once" {
  var game = hall("#.........S.*.......#")
  expect swim(edit game, Vector { x: 1.0 }) == [:took_gem(Vector { x: 600.0, y: 216.0 })]
  expect run(edit game, Helm {}, 30).is_empty() and game.gem is none
}

// The slime has nothing to smell, so it stays under the lock.
fn at_lock(lock_teeth: Teeth) -> Game {
  map: List<Text> = ["####1####", "#.......#", "#...S...#", "#.......#", "#.......#", "#########"]
  Game(Plan { name: "Test", hint: "", teeth: [:tall; 4], locks: [lock_teeth], map })
}

test "the right key opens the lock, and then the game stands still" {
  var game = at_lock([:tall; 4])
  expect swim(edit game, north) == [:unlocked(game.locks[0])]
  ticks = game.ticks
  expect run(edit game, Helm { turn: :left }, 10).is_empty() and game.ticks == ticks
}

test "a lock refuses the wrong teeth, and pressing on it doesn't poke the slime" {
  var game = at_lock([:tall, :tall, :tall, :middle])
  for _ in 0..3 { expect swim(edit game, north) == [:refused(game.locks[0])] }

  expect game.rebuff()?.reason == :wrong_teeth and game.fate == :swallowed
}

test "a lock refuses the right key if it backs in" {
  var game = at_lock([:tall; 4])
  expect swim(edit game, north * -1.0, stroke: :backward) == [:refused(game.locks[0])]
  expect game.rebuff()?.reason == :bow_first and game.fate == :swallowed
}

test "the right key is let in if it only coasts into the keyhole" {
  var game = at_lock([:tall; 4])
  lock = game.locks[0]
  pilot.steer(edit game, it => heading(it, north), it => lock.depth_of(it.pose().tip()) > -17.0)
  expect game.fate == :swallowed
  expect run(edit game, Helm {}, 10) == [:unlocked(lock)]
}

test "a lock refuses the right key at a slant, and lets it in once it has straightened up" {
  var game = at_lock([:tall; 4])
  game.belly = Belly(Vector { x: 186.0, y: 92.0 }, (-50.0).to_radians())
  expect game.advance(Helm {}) == [:refused(game.locks[0])] and game.rebuff()?.reason == :slanted
  expect run(edit game, Helm { turn: :left }, 10) == [:unlocked(game.locks[0])]
}

test "a lock in any wall is entered from the floor beside it, and takes only its own teeth" {
  map: List<Text> = ["###1###", "#.....#", "#.....#", "2..S..3", "#.....#", "#.....#", "#######"]
  patterns: List<Teeth> = [[:short; 4], [:middle; 4], [:tall; 4]]
  (door, fitting) = (each(0..3), each(0..3))
  var game = Game(Plan { name: "Test", hint: "", teeth: patterns[fitting], locks: patterns, map })
  (x, y) = [(168.0, 48.0), (48.0, 168.0), (288.0, 168.0)][door]
  lock = game.locks[door]
  expect lock.mouth == Vector { x, y } and lock.inward == (lock.mouth - game.heart()) / 120.0

  game.belly = Belly(lock.mouth - lock.inward * 105.0, lock.inward.angle())
  expected: Event = if door == fitting { :unlocked(lock) } else { :refused(lock) }
  expect swim(edit game, lock.inward) == [expected]
}

test "a slime that flinches onto a drain goes down it" {
  var game = hall("#.......O.S.......k.#")
  expect swim(edit game, east) is [:poked(_)]
  expect run(edit game, Helm {}, 74) == [:drained] and game.urge() is :flee(_)
}

test "a drain takes the slime from 30 pixels away, even on its way to something else" {
  var game = hall("#.........S..O....k.#")
  (gap, is_lost) = each((29.0, true), (31.0, false))
  game.belly = Belly(Vector { x: 648.0, y: 216.0 + gap }, 0.0)
  expect game.craving()?.lure == :cake
  expect (game.advance(Helm {}) == [:drained]) == is_lost
}

fn bites_left(game: Game) -> List<Int> { game.smells.map(smell => smell.bites_left) }

test "the slime crawls right over a mushroom on its way to a cake, and leaves it whole" {
  var game = hall("#.........S.m....k..#")
  pilot.steer(edit game, _ => Helm {}, it => it.heart().distance_to(it.smells[0].place) < 3.0)
  expect game.craving()?.lure == :cake and game.meal() is none
  pilot.steer(edit game, _ => Helm {}, it => it.meal() is not none)
  expect bites_left(game) == [240, 299]
}

test "a poke interrupts a meal, even while the slime is still on it, and the rest is eaten later" {
  var game = hall("#.........Sc........#")
  expect swim(edit game, north) is [:poked(_)]
  left = bites_left(game)
  expect left[0] < 420 and game.heart().distance_to(game.smells[0].place) < 30.0
  expect run(edit game, Helm {}, 74).is_empty() and bites_left(game) == left

  pilot.steer(edit game, _ => Helm {}, it => it.meal() is not none)
  expect run(edit game, Helm {}, left[0] - 2).is_empty()
  expect game.advance(Helm {}) is [:ate(_)] and game.smells.is_empty()
}

test "a slime flinches away from the poked spot, even if the key struck it at a slant" {
  var game = hall("#.........S.........#")
  direction = each(north, north * -1.0)
  pilot.steer(edit game, _ => Helm { stroke: :backward }, it => it.pose().center.x < 504.0 - 40.0)
  [:poked(spot)] = swim(edit game, direction) else panic("the key pokes the skin")
  expect game.belly.slime.skin.points.has(spot) and spot.distance_to(game.pose().tip()) < 16.0

  start = game.heart()
  expect (spot - start).angle_to(game.pose().facing()).abs() > 0.3
  _ = run(edit game, Helm {}, 20)
  expect (game.heart() - start).angle_to(start - spot).abs() < 0.01
}

// The game just before a poke, with the key paddling east.
fn about_to_poke() -> Game {
  var game = hall("#.........S.........#")
  for _ in 0..300 {
    var next = copy game
    if next.advance(Helm { stroke: :forward }) is [:poked(_)] { return game }
    game = next
  }

  panic("the key never reached the skin")
}

test "the skin is numb for 32 ticks after a poke, and then a new one starts the flinch afresh" {
  var game = about_to_poke()
  age: Size = each(1, 31, 32, 74)
  game.last_poke = Poke { ticks_ago: age - 1, spot: Vector {}, away: Vector {} }
  is_felt = game.advance(Helm { stroke: :forward }) is [:poked(_)]
  expect is_felt == (age >= 32)
  expect game.last_poke?.ticks_ago == if is_felt { 0 } else { age }
}

test "a key that reaches the skin isn't poking it unless it's still paddling" {
  var game = about_to_poke()
  expect run(edit game, Helm {}, 2).is_empty()
  expect game.advance(Helm { stroke: each(Stroke.drift, Stroke.backward) }).is_empty()
  expect game.belly.key.skin_at_tip(game.belly.slime.skin) is not none and game.last_poke is none
}

test "the skin is numb for 52 pixels round a keyhole, and no further" {
  var game = about_to_poke()
  var lockless = copy game
  [:poked(spot)] = lockless.advance(Helm { stroke: :forward }) else panic("the key pokes the skin")

  (distance, is_felt) = each((51.0, false), (53.0, true))
  game.locks = [Lock { mouth: spot + east * distance, inward: east, teeth: [:short; 4] }]
  expect (game.advance(Helm { stroke: :forward }) is [:poked(_)]) == is_felt
}

test "a gate is solid and shuts in a smell until it's right up, and then the slime goes through" {
  (open, gated) = ("#.......=......#", "#..S_...=...c..#")
  map: List<Text> = [open, open, gated, open, open]
  var game = Game(Plan { name: "Test", hint: "", teeth: [:tall; 4], locks: [], map })
  gate = List.filled_by(5, row => Cell { column: 8, row })

  expect run(edit game, Helm {}, 479).is_empty() and game.urge() == :rest
  expect gate.all(cell => not game.floor.is_open(cell))
  expect game.advance(Helm {}) == [:gate_opened(gate)] and game.strengths() == [700 * 6 / 15]
  expect gate.all(cell => game.floor.is_open(cell))
  expect run(edit game, Helm {}, 1200) == [:ate(Vector { x: 600.0, y: 120.0 })]
}

test "the slime goes to the strongest of five smells, whichever that is" {
  marks = ["m", "O", "c", "h", "k"]
  (nearest, lure) =
    each((0, Lure.mushroom), (1, Lure.drain), (2, Lure.cheese), (3, Lure.ham), (4, Lure.cake))

  // One is two tiles to the west, and the others are 28 or more to the east.
  others = marks.filter(mark => mark != marks[nearest]).join("")
  open = ".".repeat(38)
  map: List<Text> = [open, open, "...{marks[nearest]}.S{".".repeat(28)}{others}", open, open]
  var game = Game(Plan { name: "Test", hint: "", teeth: [:tall; 4], locks: [], map })
  expect game.craving()?.lure == lure
  _ = run(edit game, Helm {}, 120)
  expect game.heart().distance_to(Vector { x: 168.0, y: 120.0 }) < 30.0
}

test "it's the heart that smells, wherever the key has swum to" {
  var game = hall("#.........S.........#")
  pilot.steer(edit game, _ => Helm { stroke: :backward }, it => it.pose().center.x < 504.0 - 40.0)
  game.smells = hall("#.m.O.c...S...h...k.#").smells
  expect game.strengths()
    == [400 * 6 / 14, 450 * 6 / 12, 700 * 6 / 10, 1000 * 6 / 10, 1500 * 6 / 14]
}

test "the slime goes round a wall to its smell, even though that's away from it at first" {
  (open, walled) = ("#.........#", "#....#....#")
  map: List<Text> = [walled, "#.S..#.c..#", walled, walled, walled, open, open, open, open]
  var game = Game(Plan { name: "Test", hint: "", teeth: [:tall; 4], locks: [], map })
  pilot.steer(edit game, _ => Helm {}, it => it.meal() is not none)
  expect game.meal() == 0 and game.seconds() < 15.0
}

test "a flinch starts at well over twice a crawl, and slows as it wears off" {
  var game = about_to_poke()
  expect game.advance(Helm { stroke: :forward }) is [:poked(_)]
  expect game.belly.key.velocity.x < 0.0
  _ = run(edit game, Helm {}, 20)
  expect game.belly.slime.velocity.x < -2.0 * crawl_speed
  _ = run(edit game, Helm {}, 54)
  expect -crawl_speed < game.belly.slime.velocity.x < 0.0
}

// The slime has to go east through a gap, whose middle is at (360, 168).
fn two_rooms() -> Game {
  (rooms, doors) = ("#......#........#", "#..S.........k..#")
  map: List<Text> = [rooms, rooms, rooms, doors, rooms, rooms, rooms]
  Game(Plan { name: "Test", hint: "", teeth: [:tall; 4], locks: [], map })
}

test "a jam is announced once, and the clock goes on during it" {
  var game = two_rooms()
  game.belly = Belly(game.heart(), north.angle())
  expect run(edit game, Helm {}, 600) == [:jammed(game.gaps[0])] and game.ticks == 600
}

test "a jam is announced once even if the key is trailing, and jerks the slime back" {
  var game = two_rooms()
  events = run(edit game, Helm { stroke: :backward }, 290)
    + run(edit game, Helm { turn: :right }, 28)
    + run(edit game, Helm {}, 300)
  expect events == [:jammed(game.gaps[0])]
}

// The key's slant from the gap's line, in degrees. It's crosswise from about 50.
fn slant(game: Game) -> F64 { game.pose().angle.cos().abs().acos().to_degrees() }

fn straddles_the_wall(game: Game) -> Bool {
  (game.heart().x - 360.0) * (game.pose().center.x - 360.0) < 0.0
}

test "however the player struggles, a jam lasts until the key turns or the slime comes back" {
  set_time_limit(120s)
  var dice = random.new(each(0..4)), jams = 0
  for _ in 0..10 {
    var game = two_rooms()
    pilot.steer(edit game, _ => Helm { stroke: :backward }, it => it.heart().x > 330.0)
    mash(edit game, edit dice, seconds: 15.0, longest: 60, (edit it, helm) => {
      was_jammed = it.jam is not none
      is_announced = it.advance(helm).any(event => event is :jammed(_))
      is_jammed = it.jam is not none
      expect is_announced == (is_jammed and not was_jammed)
      if was_jammed and slant(it) > 51.0 and straddles_the_wall(it) { expect is_jammed }
      if slant(it) < 49.0 or it.heart().distance_to(it.gaps[0].center) > 110.0 {
        expect not is_jammed
      }

      if is_announced { jams += 1 }
    })
  }

  expect jams >= 3
}

test "a lock rattles for a second after it has refused the key" {
  var game = at_lock([:short; 4])
  expect swim(edit game, north) is [:refused(_)]
  expect run(edit game, Helm { stroke: :backward }, 59).is_empty() and game.rebuff() is not none
  expect run(edit game, Helm {}, 1).is_empty() and game.rebuff() is none
}

test "a jar has no smell until the tick that the tip cracks it, which isn't a poke" {
  var game = hall("#.........S.H...O...#")
  expect game.strengths() == [225, 0] and game.craving()?.lure == :drain
  expect swim(edit game, east) == [:cracked(Vector { x: 600.0, y: 216.0 })]
  expect game.strengths() == [225, 750] and game.craving()?.lure == :ham
  expect game.last_poke is none and bites_left(game) == [1, 300]
}

test "a jar cracks in the middle of a flinch, which lasts its 75 ticks all the same" {
  var game = hall("#.........S.H...O...#")
  game.belly = Belly(game.heart() + east * 23.0, 0.0)
  game.last_poke = Poke { ticks_ago: 29, spot: Vector {}, away: north }
  game.smells[1] = Smell(game.floor, :ham, game.pose().tip() + east * 20.0, :sealed)
  expect game.advance(Helm { stroke: :forward }) is [:cracked(_)]
  expect game.last_poke?.ticks_ago == 30
  expect run(edit game, Helm {}, 44).is_empty() and game.urge() == :flee(north)
  expect run(edit game, Helm {}, 1).is_empty() and game.craving()?.lure == :ham
}

test "one tick can have both a poke and a crack" {
  var game = about_to_poke()
  game.smells = [Smell(game.floor, :ham, game.pose().tip(), :sealed)]
  expect game.advance(Helm { stroke: :forward }) is [:poked(_), :cracked(_)]
}

test "a jar stays sealed and whole as the slime crawls over it, and the tip drifts or backs over" {
  var game = hall("#.........S..H....O.#"), was_under_tip = false
  (jar, stroke) = (game.smells[1].place, each(Stroke.drift, Stroke.backward))
  while game.fate is :swallowed {
    _ = game.advance(Helm { stroke })
    if game.pose().tip().distance_to(jar) < 10.0 { was_under_tip = true }
  }

  expect was_under_tip and keepings(game) == [:loose, :sealed] and bites_left(game) == [1, 300]
}

test "paddling cracks a jar that's within 24 pixels of the tip, and none under the bow or shaft" {
  var game = hall("#.........S.........#")
  (along, is_cracked) =
    each((70.0, true), (71.0, false), (23.0, true), (21.0, false), (0.0, false), (-46.0, false))
  game.smells = [Smell(game.floor, :ham, game.pose().along(along), :sealed)]
  expect (game.advance(Helm { stroke: :forward }) is [:cracked(_)]) == is_cracked
  expect (keepings(game) == [:loose]) == is_cracked
}

test "with only jars about, the slime rests, even on top of one" {
  var game = hall("#.M.C.....S.....H.K.#")
  expect game.smells.map(smell => smell.lure) == [:mushroom, :cheese, :ham, :cake]
  game.smells.push(Smell(game.floor, :cake, game.heart(), :sealed))
  expect run(edit game, Helm {}, 60).is_empty() and game.urge() == :rest
  expect bites_left(game) == [240, 420, 300, 300, 300]
}

const square_up = Helm { squares_up: true }

// From 0 up to 360, clockwise from east.
fn degrees(game: Game) -> F64 { game.pose().angle.to_degrees().floor_mod(360.0) }

fn resting_at(angle_in_degrees: F64) -> Game {
  var game = hall("#.........S.........#")
  game.belly = Belly(game.heart(), angle_in_degrees.to_radians())
  game
}

test "the key snaps about its middle to the nearest of east, south, west and north, with no poke" {
  (from, to) = each(
    (44.0, 0.0),
    (45.0, 90.0),
    (200.0, 180.0),
    (226.0, 270.0),
    (315.0, 0.0),
    (-45.0, 0.0),
    (1180.0, 90.0),
    (270.0, 270.0),
  )
  var game = resting_at(from), unpressed = resting_at(from)
  expect game.advance(square_up) == [:squared] and unpressed.advance(Helm {}).is_empty()
  expect degrees(game) == to and game.pose().center == unpressed.pose().center
}

test "after any number of turns either way, halfway goes clockwise, and just short of it doesn't" {
  quarters = each(-41..=41)
  (past, gained) = each((45.0, 1), (44.999, 0))
  var game = resting_at(90.0 * F64(quarters) + past)
  _ = game.advance(square_up)
  expect degrees(game) == 90.0 * F64((quarters + gained).floor_mod(4))
}

test "a turning key snaps to what was nearest at the press, loses its spin, and then turns afresh" {
  var game = resting_at(1.0)
  _ = run(edit game, Helm { turn: :right }, 16)
  expect 41.0 < degrees(game) < 45.0

  // It would have passed halfway in this tick.
  var unpressed = copy game
  _ = unpressed.advance(Helm { turn: :right })
  expect degrees(unpressed) > 45.0

  expect game.advance(Helm { turn: :right, squares_up: true }) == [:squared]
  expect degrees(game) == 0.0
  (turn, turned) = each((Turn.straight, 0.0), (Turn.right, 0.8))
  expect game.advance(Helm { turn }).is_empty() and degrees(game).is_near(turned, 0.01)
}

test "a paddling key keeps its speed through a snap, and goes on the way that it now faces" {
  var game = resting_at(30.0)
  _ = run(edit game, Helm { stroke: :forward }, 10)
  var unpressed = copy game
  _ = game.advance(Helm { stroke: :forward, squares_up: true })
  _ = unpressed.advance(Helm { stroke: :forward })
  expect game.belly.key.velocity == unpressed.belly.key.velocity
  expect game.pose().center == unpressed.pose().center

  _ = run(edit game, Helm { stroke: :forward }, 15)
  expect game.belly.key.velocity.angle().abs() < 0.1
}

test "a snap that swings the tip onto the skin and a jar pokes and cracks only if it's paddling" {
  var game = about_to_poke()
  _ = run(edit game, Helm { turn: :right }, 14)
  _ = run(edit game, Helm {}, 8)
  expect 40.0 < degrees(game) < 45.0
  game.smells = [Smell(game.floor, :ham, game.pose().center + east * 60.0, :sealed)]
  expect not game.smells[0].is_jar_at_tip(game.pose())

  stroke = each(Stroke.drift, Stroke.backward, Stroke.forward)
  events = game.advance(Helm { stroke, squares_up: true })
  expect game.belly.key.skin_at_tip(game.belly.slime.skin) is not none
  expect game.smells[0].place.distance_to(game.pose().tip()) < 24.0
  if stroke == :forward {
    expect events is [:squared, :poked(_), :cracked(_)]
  } else {
    expect events == [:squared] and keepings(game) == [:sealed]
  }
}

test "a key that's too slanted for a lock is let in once it has been squared up" {
  var game = at_lock([:tall; 4])
  game.belly = Belly(Vector { x: 202.0, y: 92.0 }, (-52.0).to_radians())
  expect game.advance(Helm {}) == [:refused(game.locks[0])] and game.rebuff()?.reason == :slanted
  expect game.advance(square_up) == [:squared, :unlocked(game.locks[0])]
  expect game.advance(square_up).is_empty()
}

test "squaring up leaves a jammed key jammed, until it has been turned past halfway" {
  var game = two_rooms()
  game.belly = Belly(game.heart(), north.angle())
  _ = run(edit game, Helm {}, 600)
  expect run(edit game, square_up, 60).all(event => event == :squared) and game.jam is not none

  pilot.steer(edit game, _ => Helm { turn: :right }, it => slant(it) < 44.0)
  _ = game.advance(square_up)
  expect degrees(game) == 0.0 and game.jam is none
  expect run(edit game, Helm {}, 200).is_empty() and game.pose().center.x > 430.0
}

// Tries a press on every third tick of random play, and goes on from one in twelve of them.
fn square_up_all_over(take game: Game, edit dice: random.Rng, seconds: F64) {
  compass = [east, north * -1.0, east * -1.0, north]
  var helm = Helm {}
  while game.fate is :swallowed and game.seconds() < seconds {
    if dice.below(12) == 0 { helm = any_helm(edit dice) }
    nearest = compass.max_by(way => way.dot(game.pose().facing())) else east
    var pressed = copy game
    expect pressed.advance(Helm { ..helm, squares_up: true }).count(it => it == :squared) == 1
    expect pressed.pose().facing().distance_to(nearest) < 1e-15 and pressed.belly.key.spin == 0.0
    expect pressed.pose().beads().all(bead => game.floor.eject(bead, 13.0) == bead)

    // At a keyhole it's the tip that stays. Otherwise only a wall shifts the key, and by no more
    // than an end of its spine has swung.
    tip = game.pose().tip()
    is_docking = game.locks.any(lock => lock.is_at_mouth(tip) and lock.inward == nearest)
    expect not game.advance(helm).has(:squared)
    shift = pressed.pose().center.distance_to(game.pose().center)
    around = compass.map(way => game.pose().center + way * 10.0)
    is_by_wall = around.any(it => game.floor.eject(it, 44.0) != it)
    if is_docking {
      expect pressed.pose().tip().distance_to(tip) < 1e-9
    } else {
      expect shift <= if is_by_wall { 26.0 } else { 0.0 }
    }

    // The skin ripples all the time, so it stands still only if a tick was refused.
    if dice.below(12) == 0 { game = pressed }
    for _ in 0..2 {
      before = copy game.belly.slime.skin.points
      _ = game.advance(helm)
      expect game.fate is not :swallowed or game.belly.slime.skin.points != before
    }
  }
}

test "anywhere in any dungeon, a press squares the key at once, clear of the walls" {
  set_time_limit(120s)
  number = each(0..dungeons.all.size)
  var dice = random.new(number)
  square_up_all_over(Game(dungeons.all[number]), edit dice, 40.0)
}

test "so it does in a gap, with the key trailing in the slime's tail" {
  set_time_limit(120s)
  var game = two_rooms(), dice = random.new(each(0..16))
  pilot.steer(edit game, _ => Helm { stroke: :backward }, it => it.heart().x > 330.0)
  square_up_all_over(game, edit dice, 15.0)
}

// Drifts up to The Pantry's lock, turns left for a while, and paddles until it's told off.
fn slanting_in_pantry(turning_ticks: Int) -> Game {
  var game = Game(dungeons.all[0])
  _ = run(edit game, Helm {}, 500) + run(edit game, Helm { turn: :left }, turning_ticks)
  pilot.steer(edit game, _ => Helm { stroke: :forward }, it => it.rebuff() is not none)
  expect game.rebuff()?.reason == :slanted
  game
}

test "told that 41 degrees is too slanted, a key that squares up is let in on that tick" {
  var game = slanting_in_pantry(40)
  expect game.ticks == 567 and degrees(game).is_near(270.0 - 41.0, 0.5)
  _ = run(edit game, Helm { stroke: :forward }, each(0, 12))
  expect game.advance(Helm { stroke: :forward, squares_up: true })
    == [:squared, :unlocked(game.locks[0])]
}

test "at 53 degrees it turns about its middle to face along the wall, and the lock stays shut" {
  var game = slanting_in_pantry(44)
  expect game.ticks == 582 and degrees(game).is_near(270.0 - 53.0, 0.5)
  var unpressed = copy game
  _ = unpressed.advance(Helm { stroke: :forward })
  expect game.advance(Helm { stroke: :forward, squares_up: true }) == [:squared]
  expect degrees(game) == 180.0 and game.pose().center == unpressed.pose().center
}

test "with the wrong teeth, a key squares up with its tip still at the keyhole, and is refused" {
  var game = Game(dungeons.all[3])
  lock = game.locks[0]
  way = Vector.toward((270.0 + each(-40.0, 40.0)).to_radians())
  game.belly = Belly(lock.mouth - way * 58.0, way.angle())
  _ = game.advance(Helm {})
  expect lock.is_at_mouth(game.pose().tip()) and (degrees(game) - 270.0).abs().is_near(40.0, 1.0)

  expect game.advance(square_up) == [:squared]
  expect degrees(game) == 270.0 and lock.is_at_mouth(game.pose().tip())
  expect game.belly.slime.skin.holds(game.pose())
  expect game.fate == :swallowed and game.rebuff()?.reason == :wrong_teeth
}

// Tries a press with the right teeth and the wrong ones, and returns whether it was at the keyhole.
fn square_up_by(lock: Lock, game: Game, helm: Helm) -> Bool {
  (tip, press) = (game.pose().tip(), Helm { ..helm, squares_up: true })
  is_docking = lock.is_at_mouth(tip) and game.pose().facing().angle_to(lock.inward).abs() < pi / 4.0
  var wrong = copy game
  expect wrong.advance(press).count(it => it == :squared) == 1
  if not is_docking {
    // Any other snap is just as it would be with no lock there.
    var lockless = copy game
    lockless.locks = []
    _ = lockless.advance(press)
    expect wrong.pose() == lockless.pose()
    return false
  }

  expect wrong.pose().tip().distance_to(tip) < 1e-9
  expect wrong.pose().facing().distance_to(lock.inward) < 1e-15
  expect wrong.pose().beads().all(bead => game.floor.eject(bead, 13.0) == bead)
  expect wrong.fate == :swallowed and wrong.rebuff() is not none

  // The skin ripples all the time, so it stands still only if a tick was refused.
  for _ in 0..3 {
    before = copy wrong.belly.slime.skin.points
    _ = wrong.advance(helm)
    expect wrong.belly.slime.skin.points != before
  }

  var right = copy game
  right.teeth = lock.teeth
  expect right.advance(press).has(:unlocked(lock))
  true
}

test "at any keyhole, a press from within 45 degrees leaves the tip there, and the right key is in" {
  set_time_limit(120s)
  number = each(0..dungeons.all.size)
  var start = Game(dungeons.all[number]), dice = random.new(number)
  start.teeth = [:short; 4]
  for lock in start.locks {
    var dockings = 0
    for _ in 0..16 {
      var game = copy start
      porch = lock.mouth - lock.inward * 105.0 + lock.inward.across() * (dice.float() - 0.5) * 60.0
      game.belly = Belly(porch, lock.inward.angle())

      // The slime stays by the door, or drags the key past it.
      bait = lock.mouth - lock.inward * 45.0 + lock.inward.across() * (dice.float() - 0.5) * 200.0
      game.smells = [Smell(game.floor, :cheese, bait, :loose)]
      game.rats = []
      way = Vector.toward(lock.inward.angle() + (dice.float() - 0.5) * 2.4)
      for tick in 0..120 {
        is_near = game.pose().tip().distance_to(lock.mouth) < 25.0
        helm = if is_near { heading(game, way) } else { pilot.aim_at(game, lock.mouth) }
        if is_near and tick % 3 == 0 and square_up_by(lock, game, helm) { dockings += 1 }
        _ = game.advance(helm)
      }
    }

    expect dockings >= 20
  }
}
