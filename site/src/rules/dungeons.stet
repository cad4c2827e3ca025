// The dungeons, in the order that they're played. plan.stet explains the maps.
import ./key { Cut }
import ./plan { Plan, Route }

pub const all: List<Plan> = [
  Plan {
    name: "The Pantry",
    hint: "The slime is off to the cheese. While it eats, swim tip first into the keyhole.",
    par_seconds: 9,
    teeth: [:tall, :short, :middle, :tall],
    locks: [[:tall, :short, :middle, :tall]],
    map: [
      "#######################",
      "#......################",
      "#......#####1##########",
      "#.....................#",
      "#..S........c.........#",
      "#.......*.............#",
      "#......##########.....#",
      "#......##########..O..#",
      "#################.....#",
      "#######################",
    ],
  },
  Plan {
    name: "A Ticklish Matter",
    hint: "Paddle your tip into the skin, and the slime flinches the other way. To send it up, poke down.",
    par_seconds: 20,
    teeth: [:middle, :tall, :short, :middle],
    locks: [[:middle, :tall, :short, :middle]],
    map: [
      "###########1############",
      "########.......#########",
      "########...m...#########",
      "########.......#########",
      "########.*.....#########",
      "########.......#########",
      "#......................#",
      "#......................#",
      "#..S............c....O.#",
      "#......................#",
      "#......................#",
      "########################",
    ],
  },
  Plan {
    name: "Mind the Gap",
    hint: "A key that's crosswise jams in a gap, so turn to slip through. There's no snack at this lock: catch it as you pass.",
    par_seconds: 40,
    teeth: [:short, :tall, :tall, :short],
    locks: [[:short, :tall, :tall, :short]],
    map: [
      "#########################",
      "#......#......#.........#",
      "#......#......#.......*.#",
      "#..S....................#",
      "#......#......#.........#",
      "#......#......#.........#",
      "####################.####",
      "#......##########.......#",
      "#......##########.......#",
      "#.......................#",
      "#..O................c...#",
      "#.......................#",
      "############1############",
    ],
  },
  Plan {
    name: "Three Doors",
    hint: "Only one of these locks has your teeth. The slime has no idea which.",
    par_seconds: 18,
    teeth: [:tall, :middle, :short, :middle],
    locks: [
      [:tall, :middle, :middle, :short],
      [:middle, :short, :middle, :tall],
      [:tall, :middle, :short, :middle],
    ],
    map: [
      "########1##########2#######",
      "######......####......#####",
      "######..c...####...h..#####",
      "######......####......#####",
      "#.........................#",
      "#.........................#",
      "#..S......................#",
      "#.......................O.#",
      "#.........................#",
      "##########.......##########",
      "##########.*.....##########",
      "##########.......##########",
      "#############3#############",
    ],
  },
  Plan {
    name: "The Winch",
    hint: "The gate rises only while the slime sits on the plate. Hold yourself crosswise, and it will have to.",
    par_seconds: 35,
    teeth: [:short, :middle, :tall, :middle],
    locks: [[:short, :middle, :tall, :middle]],
    map: [
      "##########################",
      "#........#...............#",
      "#........#...............#",
      "#..S....._............O..#",
      "#........#...............#",
      "#........#...............#",
      "##############===#########",
      "#############......#######",
      "#.....#######.....*#######",
      "#.....#######......#######",
      "#..O...........h...#######",
      "#..................#######",
      "#..................#######",
      "#########1################",
    ],
  },
  Plan {
    name: "The Locksmith's Floor",
    hint: "Each anvil recuts one tooth as you swim over it. Touch the ones that you need, and dodge the rest.",
    par_seconds: 40,
    teeth: [:short, :short, :short, :short],
    locks: [[:tall, :short, :middle, :short]],
    cuts: [
      Cut { position: 0, tooth: :tall },
      Cut { position: 1, tooth: :tall },
      Cut { position: 2, tooth: :middle },
      Cut { position: 1, tooth: :short },
    ],
    map: [
      "###########################",
      "#.................*.......#",
      "#.......w.................#",
      "#..S..........x........c..#",
      "#.........................#",
      "#.....###############.....#",
      "#####################.y...#",
      "#####################.....#",
      "#...............z.........#",
      "#.........................#",
      "#.O.......m..........h....#",
      "#.........................#",
      "##########1################",
    ],
  },
  Plan {
    name: "The Sewers",
    hint: "Every drain smells like dinner. Tickle the slime between them.",
    par_seconds: 30,
    teeth: [:middle, :middle, :tall, :short],
    locks: [[:middle, :middle, :tall, :short]],
    map: [
      "############################",
      "#......##..................#",
      "#......##....O.......O.....#",
      "#..S...##..................#",
      "#......##..................#",
      "#......##................*.#",
      "#......##........##........#",
      "#................##........#",
      "#.........c......##........#",
      "#................##........#",
      "#....O.......O...##....m...#",
      "#................##........#",
      "#######################1####",
    ],
  },
  Plan {
    name: "The Vault",
    hint: "A gate, two anvils and a pair of locks stand between you and the Kitchens. Good luck, little key.",
    par_seconds: 75,
    teeth: [:tall, :short, :short, :tall],
    locks: [[:tall, :short, :tall, :short], [:tall, :tall, :short, :middle]],
    cuts: [Cut { position: 1, tooth: :tall }, Cut { position: 3, tooth: :middle }],
    map: [
      "#############1##############",
      "#......#..........#........#",
      "#......#.....c....#......O.#",
      "#..S.............._........#",
      "#......#...w......#........#",
      "#......#..........#........#",
      "#####################===####",
      "###################........#",
      "#.................#........#",
      "#..O..............#........#",
      "#.................#........#",
      "#.............x.......k....#",
      "#.......m.........#......*.#",
      "#.................#........#",
      "########2###################",
    ],
  },
  Plan {
    name: "The Larder",
    hint: "The slime can't smell what's in a jar. Paddle your tip into one to crack it, and serve dinner by the door.",
    par_seconds: 26,
    teeth: [:middle, :short, :tall, :tall],
    locks: [[:middle, :short, :tall, :tall]],
    map: [
      "###########1############",
      "#######.........########",
      "#######....H....########",
      "#######.........########",
      "#######.*.C.....########",
      "#......................#",
      "#.........M............#",
      "#..S................O..#",
      "#......................#",
      "#......................#",
      "########################",
    ],
  },
  Plan {
    name: "Stop, Thief!",
    hint: "The slime will chase a rat, but never gets a bite. Touch the rat by the door, and it drops its loot.",
    par_seconds: 30,
    teeth: [:tall, :tall, :middle, :short],
    locks: [[:tall, :tall, :middle, :short]],
    routes: [Route { corners: [(10, 1), (9, 1), (9, 4), (16, 4), (16, 9), (9, 9)] }],
    map: [
      "#########################",
      "#.......................#",
      "#............*..........#",
      "#..S.....c..............#",
      "#....................O..#",
      "#.......................#",
      "#############.......#####",
      "#######.............#####",
      "#######.............#####",
      "#######.............#####",
      "#######.............#####",
      "##########1##############",
    ],
  },
  Plan {
    name: "The Scullery",
    hint: "There's no gap to jam in, so serve dinner on the plate. Back away from the rat until it's there.",
    par_seconds: 40,
    teeth: [:short, :tall, :middle, :middle],
    locks: [[:short, :tall, :middle, :middle]],
    routes: [Route { corners: [(17, 1), (17, 4), (11, 4)], food: :cheese }],
    map: [
      "###########################",
      "#.........................#",
      "#.........................#",
      "#......................O..#",
      "#..S..........._..........#",
      "#.........................#",
      "#.........................#",
      "##############====#########",
      "######.............########",
      "######.............########",
      "######.............########",
      "######.O..*.h......########",
      "######.............########",
      "############1##############",
    ],
  },
  Plan {
    name: "The Great Kitchen",
    hint: "Jars, rats, a gate and an anvil stand between you and the last door. Mind which door that is.",
    par_seconds: 65,
    teeth: [:short, :middle, :short, :tall],
    locks: [[:short, :tall, :short, :tall], [:short, :middle, :tall, :tall]],
    cuts: [Cut { position: 2, tooth: :tall }],
    routes: [
      Route { corners: [(17, 1), (17, 5), (12, 5)] },
      Route { corners: [(6, 10), (20, 10), (20, 5)], food: :cake },
    ],
    map: [
      "############################",
      "#..........................#",
      "#........w.................#",
      "#.......M..................#",
      "#..S.....................O.#",
      "#..............C_..........#",
      "#..........................#",
      "###################===######",
      "#############1####.....#####",
      "#......................#####",
      "#......................#####",
      "#...O..................#####",
      "#.......H...*..........#####",
      "#......................#####",
      "########2###################",
    ],
  },
]
