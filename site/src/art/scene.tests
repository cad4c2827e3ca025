import random
import ../rules/dungeons
import ../rules/helpers { mash }
import ../rules/pilot

// Just outside the right eye, the right cheek and the widest mouth, however the face is tilted.
const half_outline = [
  (17.0, -23.0), (27.0, -19.0), (30.0, -8.0), (37.0, 2.0), (34.0, 12.0), (27.0, 15.0), (5.0, 20.0),
]

fn play_tick(edit game: Game, edit scene: Scene, helm: Helm) {
  before = copy scene.face
  events = game.advance(helm)
  scene.advance(game, helm, events)

  middle = scene.slime.heart + scene.face.offset
  for (x, y) in half_outline {
    expect [x, -x].all(
      it => scene.slime.skin.surrounds(middle + Vector { x: it, y } * scene.face.scale)
    )
  }

  expect scene.face.offset.distance_to(before.offset) < 12.0

  // It doesn't get to fit by vanishing.
  expect scene.face.scale > if game.gaps.is_empty() { 0.9 } else { 0.5 }
}

test "however the keys are mashed, the whole face stays in the jelly, and doesn't jump" {
  set_time_limit(120s)
  var game = Game(dungeons.all[each(0..dungeons.all.size)]), dice = random.new(each(0..4))
  var scene = Scene(game)
  mash(edit game, edit dice, seconds: 60.0, longest: 90, (edit it, helm) => {
    play_tick(edit it, edit scene, helm)
  })
}

test "the face stays in through a jam, gaps that run both ways, and slinking off after a win" {
  var game = Game(dungeons.all[2])
  var scene = Scene(game)
  lock = game.locks[0]
  while game.seconds() < 9.0 { play_tick(edit game, edit scene, pilot.lie_crosswise(game)) }

  expect game.jam is not none
  while scene.seconds_since_end < 3.0 and game.seconds() < 90.0 {
    is_near = game.heart().distance_to(lock.mouth) < 120.0
    helm = if is_near { pilot.dock(game, lock) } else { pilot.ride(game) }
    play_tick(edit game, edit scene, helm)
  }

  expect game.fate is :unlocked(_)
}
