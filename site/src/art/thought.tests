import random
import ../rules/dungeons
import ../rules/game { Game }
import ../rules/helpers { mash }
import ./face { Face }

// The corners of a keyhole's brass case and of its sign, as doors.stet draws them.
fn boxes_of(lock: Lock) -> List<(Vector, Vector)> {
  (a, b) = (lock.mouth - lock.inward * 2.0, lock.mouth + lock.inward * 68.0)
  along = at(lock.inward.y.abs(), lock.inward.x.abs())
  sign = lock.mouth + lock.inward * 27.0 + along * 142.0
  [
    (
      at(min(a.x, b.x), min(a.y, b.y)) - along * 24.0,
      at(max(a.x, b.x), max(a.y, b.y)) + along * 24.0,
    ),
    (sign - at(58.0, 20.0), sign + at(58.0, 20.0)),
  ]
}

fn is_whole_and_clear(thought: Thought, locks: [Lock]) -> Bool {
  thought.puffs.size == 13 and locks.flat_map(lock => boxes_of(lock)).all(((low, high)) => {
    thought.puffs.all(puff => {
      nearest = at(puff.center.x.clamp(low.x, high.x), puff.center.y.clamp(low.y, high.y))
      nearest.distance_to(puff.center) >= puff.size + 2.0
    })
  })
}

test "in any play, the whole cloud is there, off keyholes and signs, and on its perch away from them" {
  set_time_limit(120s)
  var game = Game(dungeons.all[each(0..dungeons.all.size)]), dice = random.new(each(0..3))
  var face = Face(), thought = Thought()
  mash(edit game, edit dice, seconds: 60.0, longest: 90, (edit it, helm) => {
    _ = it.advance(helm)
    face.advance(it.floor, it.belly.slime)
    thought.advance(it.heart(), it.heart() + face.offset, it.locks, it.seconds())
    expect is_whole_and_clear(thought, it.locks)
    if it.locks.all(lock => lock.mouth.distance_to(it.heart()) > 480.0) {
      expect thought.puffs[0].center.distance_to(it.heart() + at(-84.0, -116.0)) < 3.001
    }
  })
}

test "going by a door either way, the cloud stays in the picture, and hops once at most" {
  locks = dungeons.all[7].placed_locks()
  (way, y) = (each(1.0, -1.0), each(115.0, 140.0, 170.0, 200.0))
  var thought = Thought(), hops = 0
  for tick in 0..1400 {
    heart = at(750.0 + way * 0.72 * F64(tick - 700), y)
    before = thought.puffs.first()?.center
    thought.advance(heart, heart + at(0.0, -40.0), locks, F64(tick) / 60.0)
    expect is_whole_and_clear(thought, locks)

    // The picture has 40 pixels of rock above the dungeon.
    expect thought.puffs.all(puff => puff.center.y - puff.size > -40.0)
    if before is some(it) and it.distance_to(thought.puffs[0].center) > 30.0 { hops += 1 }
  }

  expect thought.swing == 0 and hops <= if way > 0.0 { 0 } else { 1 }
}
