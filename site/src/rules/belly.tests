import math { pi }
import ./slime { crawl_speed, flinch_speed }
import ./swimming { Stroke, Turn }

// The gap's middle is at (360, 216).
fn two_rooms() -> Floor {
  Floor([
    "###############",
    "#......#......#",
    "#......#......#",
    "#......#......#",
    "#.............#",
    "#......#......#",
    "#......#......#",
    "#......#......#",
    "###############",
  ])
}

const start = Vector { x: 170.0, y: 216.0 }
const eastward = Vector { x: crawl_speed }

fn crawl(edit belly: Belly, wanted: Vector, helm: Helm, ticks: Int) {
  floor = two_rooms()
  gaps = floor.gaps()
  for tick in 0..ticks {
    expect belly.advance(floor, gaps, [], wanted, helm, F64(tick) / 60.0)
  }
}

test "the key paddles the way that it faces, and backs up more slowly" {
  var ahead = Belly(start, pi / 2.0), astern = Belly(start, pi / 2.0)
  crawl(edit ahead, Vector {}, Helm { stroke: :forward }, 30)
  crawl(edit astern, Vector {}, Helm { stroke: :backward }, 30)
  expect ahead.key.pose.center.distance_to(start + Vector { y: 39.0 }) < 2.0
  expect astern.key.pose.center.distance_to(start - Vector { y: 29.0 }) < 2.0
}

test "turning right is clockwise, at about half a turn a second" {
  var belly = Belly(start, 0.0)
  crawl(edit belly, Vector {}, Helm { turn: :right }, 60)
  expect belly.key.pose.angle.is_near(pi, 0.1)
}

test "the currents roll forward down the middle, and back along the sides" {
  var belly = Belly(start, 0.0)
  expect belly.slime.current_at(start) == Vector {}
  crawl(edit belly, eastward, Helm {}, 80)
  expect belly.key.pose.center.x - belly.slime.heart.x > 20.0
  expect belly.slime.current_at(belly.slime.heart + Vector { y: 90.0 }).x < crawl_speed * 0.5
}

test "the currents spread out at the front of the slime, and gather in at the back" {
  way = Vector.toward(each(0.0, 90.0, 215.0).to_radians())
  slime = Slime { ..Slime(start), velocity: way * crawl_speed }
  outward = way.across() * each(-1.0, 1.0)
  expect slime.current_at(start + way * 50.0 + outward * 50.0).dot(outward) > 0.1
  expect slime.current_at(start - way * 50.0 + outward * 50.0).dot(outward) < -0.1
}

test "an eddy turns a key that lies across the currents, by carrying its inner end forward" {
  way = Vector.toward(each(0.0, 90.0, 215.0).to_radians())
  slime = Slime { ..Slime(start), velocity: way * crawl_speed }
  outward = way.across() * each(-1.0, 1.0)
  var key = Swimmer { pose: Pose { center: start + outward * 50.0, angle: outward.angle() } }
  key.swim(Helm {}, slime)

  // The bow is the inner end. This much in a tick is from 10 to 25 degrees a second.
  expect 0.003 < (key.pose.bow() - key.pose.tip()).unit().dot(way) < 0.007
}

test "a wall steers a slime that's crawling along it out into the room, and doesn't slow it" {
  (y, outward) = each((70.0, 1.0), (362.0, -1.0))
  var beside = Slime(Vector { x: 120.0, y }), clear = Slime(Vector { x: 120.0, y: 216.0 })
  for _ in 0..120 {
    beside.crawl(two_rooms(), eastward)
    clear.crawl(two_rooms(), eastward)
  }

  expect 20.0 < (beside.heart.y - y) * outward < 30.0 and clear.heart.y == 216.0
  expect beside.heart.x.is_near(clear.heart.x, 0.001)
}

test "a key that's roughly lined up slips through a gap, by either end" {
  var belly = Belly(start, each(0.0, 0.6, -0.6, pi, pi + 0.6))
  crawl(edit belly, eastward, Helm {}, 560)
  expect belly.slime.skin.points.all(point => point.x > 384.0)
}

test "a key that's crosswise jams the slime in a gap, until it's turned" {
  gaps = two_rooms().gaps()
  var belly = Belly(start, each(pi / 2.0, -pi / 2.0, 1.3))
  expect belly.jam(gaps) is none
  crawl(edit belly, eastward, Helm {}, 1500)
  expect belly.jam(gaps) == gaps.first()
  expect belly.slime.heart.x < 450.0 and belly.slime.skin.surrounds(gaps[0].center)

  crawl(edit belly, eastward, Helm { turn: each(Turn.left, Turn.right) }, 28)
  crawl(edit belly, eastward, Helm {}, 200)
  expect belly.jam(gaps) is none and belly.key.pose.center.x > 430.0
}

// Four rooms, each with a gap to the one in the middle, whose own middle is at (552, 552).
fn crossroads() -> Floor {
  (rooms, doors) = (".......#.......#.......", ".......................")
  band: List<Text> = [rooms, rooms, rooms, doors, rooms, rooms, rooms]
  wall: List<Text> = ["###########.###########"]
  Floor(band + wall + band + wall + band)
}

test "in a gap that runs any way, a key jams at 60 degrees from its line, and slips through at 35" {
  floor = crossroads()
  way = Vector.toward(each(0.0, 90.0, 180.0, 270.0).to_radians())
  (degrees, is_jammed) = each((60.0, true), (-60.0, true), (35.0, false), (-35.0, false))
  doorway = Vector { x: 552.0, y: 552.0 } + way * 192.0
  gaps = floor.gaps()
  var belly = Belly(doorway - way * 190.0, way.angle() + degrees.to_radians())
  for tick in 0..700 {
    expect belly.advance(floor, gaps, [], way * crawl_speed, Helm {}, F64(tick) / 60.0)
    if (belly.key.pose.center - doorway).dot(way) > 100.0 { break }
  }

  expect belly.jam(gaps)?.center == if is_jammed { doorway } else { none }
  expect ((belly.key.pose.center - doorway).dot(way) < 0.0) == is_jammed
}

test "a move that would leave the key outside is refused, and changes nothing" {
  var belly = Belly(start, 0.0)
  belly.key.velocity = Vector { x: each(120.0, 300.0) }
  before = copy belly
  expect not belly.advance(
    Floor(List.filled(9, Text("..............."))),
    [],
    [],
    eastward,
    Helm {},
    0.0,
  )
  expect belly == before
}

data Struggle { turn: Turn, stroke: Stroke, direction: u8, is_flinching: Bool }

test "however they struggle, the physics keeps the key in without a tick being refused" (
  struggles: [Struggle; 12],
) {
  var belly = Belly(start, 0.0)
  crawl(edit belly, eastward, Helm {}, 200)
  for struggle in struggles {
    speed = if struggle.is_flinching { flinch_speed } else { crawl_speed }
    wanted = Vector.toward(F64(struggle.direction) * pi / 4.0) * speed
    crawl(edit belly, wanted, Helm { turn: struggle.turn, stroke: struggle.stroke }, 45)
    expect belly.slime.skin.surrounds(belly.slime.heart)
  }
}
