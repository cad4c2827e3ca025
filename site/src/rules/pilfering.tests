import random
import ./dungeons
import ./floor { Cell }
import ./game { Game }
import ./helpers { any_helm, keepings, middle_of, run }
import ./pilot
import ./plan { Lure, Plan, Route }
import ./scent { Scent }
import ./swimming { Helm }
import ./vector { Vector }

// Thirteen rows of open floor, with this one in the middle, as row 6.
fn kitchen(middle: Text, routes: List<Route>, others: Str = "") -> Game {
  row = if others.is_empty() { ".".repeat(middle.size) } else { Text(others) }
  map = List.filled(6, row) + [middle] + List.filled(6, row)
  Game(Plan { name: "Test", hint: "", teeth: [:tall; 4], locks: [], routes, map })
}

// Steers until something happens, or for a minute.
fn next_events(edit game: Game, helm: fn(Game) -> Helm) -> List<Event> {
  for _ in 0..3600 {
    events = game.advance(helm(game))
    if not events.is_empty() { return events }
  }

  []
}

test "a rat's cheese smells from wherever the rat is, so the slime chases it only while it's near" {
  (column, strength, is_chased) = each((12, 350, true), (15, 280, false))
  var game =
    kitchen("...O..S.............", [Route { corners: [(column, 6), (19, 6)], food: :cheese }])
  expect game.strengths() == [300, strength]
  _ = run(edit game, Helm {}, 30)
  expect (game.heart().x > 312.0) == is_chased
}

test "cheese that's carried right under the heart loses no bite" {
  var game = kitchen("...O..S.............", [Route { corners: [(12, 6), (5, 6)], food: :cheese }])
  var nearest = 1000.0
  for _ in 0..300 {
    expect game.advance(pilot.dodge(game)).is_empty() and game.craving()?.lure == :cheese
    expect game.smells[1].place == game.rats[0].place and game.meal() is none
    nearest = min(nearest, game.heart().distance_to(game.rats[0].place))
  }

  expect nearest < 2.0 and game.smells[1].bites_left == 420
}

test "a rat leaves a jar and a drain where they are, and runs on" {
  var game =
    kitchen("...S...#..C.O...", [Route { corners: [(8, 6), (15, 6)] }], others: ".......#........")
  expect run(edit game, Helm {}, 300).is_empty() and keepings(game) == [:loose, :sealed]
  expect game.rats[0].place.distance_to(middle_of(8, 6) + Vector { x: 270.0 }) < 0.001
}

// The slime has had 120 bites, and has just been poked from the east.
fn interrupted_meal() -> Game {
  var game = kitchen("..........Sc..........", [Route { corners: [(11, 3), (11, 8)] }])
  pilot.steer(edit game, _ => Helm {}, it => it.smells[0].bites_left == 322)
  expect next_events(edit game, _ => Helm { stroke: :forward }) is [:poked(_)]
  expect game.smells[0].bites_left == 300
  game
}

// Turns the key's bow toward the rat, and backs up.
fn back_into_rat(game: Game) -> Helm {
  Helm { ..Helm.toward(game.pose(), game.pose().center - game.rats[0].place), stroke: :backward }
}

test "a half-eaten cheese is safe while it's covered, and is then stolen, dropped and finished" {
  var game = interrupted_meal()
  cheese = middle_of(11, 6)
  pilot.steer(edit game, _ => Helm { stroke: :forward }, it => it.rats[0].steps == 160)
  expect game.rats[0].place.distance_to(cheese) < 1.0 and game.belly.slime.skin.surrounds(cheese)

  // The rat is back within 18 pixels of it 193 ticks after that.
  pilot.steer(edit game, _ => Helm { stroke: :forward }, it => keepings(it) != [:loose])
  expect game.ticks == 353 and keepings(game) == [:carried(0)] and game.smells[0].bites_left == 300

  [:dropped(place)] = next_events(edit game, it => back_into_rat(it)) else panic("it's dropped")
  expect place.distance_to(game.pose().bow()) < 20.0 and place == game.rats[0].place
  expect keepings(game) == [:loose] and game.smells[0].place == place

  (facing, dropped_at) = (game.rats[0].facing, game.ticks)
  var bites = 0, touches = 0
  while game.smells.first() is some(smell) {
    expect smell.bites_left == 300 - bites and smell.place == place
    events = game.advance(Helm { turn: :left })
    if game.meal() is not none or events is [:ate(_)] { bites += 1 }
    if game.pose().touches(game.rats[0].place, 18.0) { touches += 1 }
    if game.ticks == dropped_at + 180 { expect game.rats[0].place == place and touches > 60 }
    if game.ticks == dropped_at + 181 {
      expect game.rats[0].place.distance_to(place + facing * 0.9) < 0.001
    }
  }

  expect bites == 300 and game.ticks > dropped_at + 181
}

test "a rat takes back what it dropped as soon as it comes round, if the slime isn't on it by then" {
  var game = kitchen("k.........S....", [Route { corners: [(11, 6), (11, 12)], food: :mushroom }])
  [:dropped(place)] = next_events(edit game, _ => Helm {}) else panic("the rat runs into the tip")
  expect run(edit game, Helm {}, 180).is_empty() and keepings(game) == [:loose, :loose]
  expect game.advance(Helm {}) == [:stole(place)] and keepings(game) == [:loose, :carried(0)]
}

test "of two rats that reach a mushroom together, one carries it off" {
  routes: List<Route> = [
    Route { corners: [(14, 4), (14, 12)] },
    Route { corners: [(14, 8), (14, 0)] },
  ]
  var game = kitchen("...S..........m..", routes)
  expect next_events(edit game, _ => Helm {}) == [:stole(middle_of(14, 6))]
  expect game.rats.all(rat => rat.place.distance_to(middle_of(14, 6)) < 18.0)
  expect run(edit game, Helm {}, 100).is_empty() and keepings(game) == [:carried(0)]
  expect game.smells[0].place == game.rats[0].place and game.strengths().size == 1
}

test "a rat with cheese runs over a mushroom, and keeps the cheese" {
  var game = kitchen("...S..........m..", [Route { corners: [(14, 4), (14, 12)], food: :cheese }])
  expect run(edit game, Helm {}, 200).is_empty() and keepings(game) == [:loose, :carried(0)]
  expect game.smells.map(smell => smell.place) == [middle_of(14, 6), game.rats[0].place]
}

test "touching an empty-pawed rat does nothing to it, the key or the slime" {
  var game = kitchen("......S......", [Route { corners: [(6, 2), (6, 12)] }])
  var ratless = kitchen("......S......", [])
  expect run(edit game, Helm {}, 400).is_empty() and run(edit ratless, Helm {}, 400).is_empty()
  expect game.rats[0].steps == 400 and game.belly == ratless.belly
}

// The gate is all down column 20, with a rat and its cheese behind it.
fn scullery(middle: Text, other_rat: Route) -> Game {
  behind = Route { corners: [(24, 1), (16, 1)], food: :cheese }
  kitchen(middle, [behind, other_rat], others: "....................=.....")
}

test "a shut gate hides a rat's cheese and turns the rat back, and no rat presses the plate" {
  var game = scullery("...S......._........=.....", Route { corners: [(11, 4), (11, 8)] })
  var nearest = 2000.0
  for _ in 0..1200 {
    expect game.advance(Helm {}).is_empty() and game.strengths() == [0]
    expect game.winch?.is_pressed == false and game.winch?.lift() == 0.0
    nearest = min(nearest, game.rats[0].place.x)
  }

  expect 1008.0 + 18.0 <= nearest < 1008.0 + 19.0
}

test "a slime that only crawls over a plate on open floor leaves the gate shut" {
  var game = scullery("...S......._.......O=.....", Route { corners: [(11, 0), (11, 1)] })
  pilot.steer(edit game, _ => Helm {}, it => it.winch?.is_pressed == true)
  expect next_events(edit game, _ => Helm {}) == [:drained] and game.winch?.lift() == 0.0
}

test "a cheese that's dropped a tile beyond the plate raises the gate, and the rat runs through" {
  var game =
    scullery("...S......_.........=.....", Route { corners: [(19, 6), (3, 6)], food: :cheese })
  expect next_events(edit game, _ => Helm {}) is [:dropped(_)]
  expect Cell.at(game.smells[1].place) == Cell { column: 11, row: 6 }
  while game.winch?.is_open() == false {
    expect game.strengths()[0] == 0 and game.jam is none and game.seconds() < 30.0
    _ = game.advance(Helm {})
  }

  expect game.strengths()[0] > 0
  pilot.steer(edit game, _ => Helm {}, it => it.rats[0].place.x < 960.0 - 18.0)
  expect game.rats[0].place.x < 960.0 - 18.0 and game.seconds() < 25.0
}

// The model is written from the rules alone. It's told where the key, the slime and the rats have
// got to, and works out what becomes of each piece of food.
type Whereabouts = in_jar(Vector) | on_floor(Vector) | in_paws(Int) | eaten
data Piece { lure: Lure, bites: Int, at: Whereabouts }
data Model { pieces: List<Piece>, dazed_until: List<Int> }

fn pieces_in(game: Game) -> List<Piece> {
  game.smells.map(smell => Piece {
    lure: smell.lure,
    bites: smell.bites_left,
    at: match smell.keeping {
      :sealed => :in_jar(smell.place)
      :loose => :on_floor(smell.place)
      :carried(rat) => :in_paws(rat)
    },
  })
}

fn Piece.strength(self, game: Game) -> Int {
  place = match @at {
    :on_floor(it) => it
    :in_paws(rat) => game.rats[rat].place
    :in_jar(_) | :eaten => return 0
  }

  Scent(game.floor, place).strength_at(game.floor, game.heart(), @lure.potency)
}

// Returns the cracks, thefts and drops that should be heard.
fn Model.follow(edit self, game: Game, helm: Helm) -> List<Event> {
  var heard = List<Event>()
  for edit piece in @pieces {
    :in_jar(place) = piece.at else continue
    if helm.stroke == :forward and game.pose().tip().distance_to(place) < 24.0 {
      piece.at = :on_floor(place)
      heard.push(:cracked(place))
    }
  }

  for number, rat in game.rats {
    if game.ticks <= @dazed_until[number] { continue }
    for i in 0..@pieces.size {
      :on_floor(place) = @pieces[i].at else continue
      if @pieces[i].lure == :drain or @pieces.any(it => it.at == :in_paws(number)) { continue }
      if place.distance_to(rat.place) < 18.0 and not game.belly.slime.skin.surrounds(place) {
        @pieces[i].at = :in_paws(number)
        heard.push(:stole(place))
      }
    }

    for edit piece in @pieces {
      if piece.at == :in_paws(number) and game.pose().touches(rat.place, 18.0) {
        piece.at = :on_floor(rat.place)
        @dazed_until[number] = game.ticks + 180
        heard.push(:dropped(rat.place))
      }
    }
  }

  heard
}

fn Model.feed(edit self, game: Game) {
  if game.fate is not :swallowed or (game.last_poke?.ticks_ago else 75) < 75 { return }
  strengths = @pieces.map(piece => piece.strength(game))
  edit piece = @pieces[strengths.find(strengths.max() else 0) else return]
  if piece.at is :on_floor(place) and place.distance_to(game.heart()) < 30.0 {
    piece.bites -= 1
    if piece.bites == 0 { piece.at = :eaten }
  }
}

// Four rats cross each other, the food and the jars, and one crosses the gate.
const crowded = Plan {
  name: "Test",
  hint: "",
  teeth: [:tall; 4],
  locks: [],
  routes: [
    Route { corners: [(0, 3), (11, 3)] },
    Route { corners: [(7, 0), (7, 6)], food: :cheese },
    Route { corners: [(0, 0), (6, 6), (6, 1)] },
    Route { corners: [(11, 5), (1, 5)], food: :ham },
  ],
  map: [
    ".........=..", ".m....k..=..", "..C..H...=..", ".c.S_.M..=m.", "....K....=..", ".........=..",
    ".........=..",
  ],
}

test "however the keys are mashed, every piece of food is where the model has it, with its bites" {
  set_time_limit(120s)
  var kinds = Set<Text>()
  plans = [crowded] + dungeons.all[8..]
  for seed in 0..20 {
    var game = Game(plans[max(0, seed - 15)]), dice = random.new(seed), helm = Helm {}
    var model = Model { pieces: pieces_in(game), dazed_until: game.rats.map(_ => 0) }
    while game.fate is :swallowed and game.seconds() < 30.0 {
      if dice.below(30) == 0 { helm = any_helm(edit dice) }
      before = copy game.rats
      events = game.advance(helm)
      for i, rat in game.rats {
        expect (rat.place == before[i].place) == (game.ticks <= model.dazed_until[i])
      }

      expect events.filter(it => it is :cracked(_) | :stole(_) | :dropped(_))
        == model.follow(game, helm)
      model.feed(game)
      left = model.pieces.filter(piece => piece.at != :eaten)
      expect pieces_in(game) == left
      expect game.strengths().map(it => Int(it)) == left.map(piece => piece.strength(game))
      for event in events { kinds.add(event.name) }
    }
  }

  expect ["cracked", "stole", "dropped", "ate", "poked", "gate_opened"].all(it => kinds.has(it))
}
