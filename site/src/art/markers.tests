import random
import ../rules/dungeons
import ../rules/helpers { any_helm, run }
import ../rules/swimming { Helm }
import ./framing

fn markers_on(game: Game, screen: Vector) -> List<Marker> {
  arrange(game, framing.following(game.heart(), game.floor.size(), screen, 1.0), screen, [])
}

test "on a phone, the two doors that are out of view are marked at the right, with their teeth" {
  var game = Game(dungeons.all[3])
  _ = run(edit game, Helm {}, 240)
  markers = markers_on(game, at(390.0, 540.0))
  expect markers.map(it => it.subject) == [:door(game.locks[1].teeth), :door(game.locks[2].teeth)]
  expect markers.all(it => it.area.center.x == 337.0 and it.direction.x > 0.95)

  // The first would be level with its keyhole, but for the door that's in view there.
  keyhole = framing.following(game.heart(), game.floor.size(), at(390.0, 540.0), 1.0)
    .to_screen(game.locks[0].mouth, at(390.0, 540.0))
  expect markers[0].area.center.y - markers[0].area.reach.y > keyhole.y
  expect markers_on(game, at(1280.0, 650.0)).is_empty()
}

test "the strongest smell is marked even during a flinch, and nothing is once the attempt is over" {
  var game = Game(dungeons.all[3]), lost = Game(dungeons.all[3])
  _ = run(edit game, Helm { stroke: :forward }, 72)
  expect game.urge() is :flee(_)
  expect markers_on(game, at(280.0, 400.0)).last()?.subject == :smell(:cheese)
  _ = run(edit lost, Helm {}, 3600)
  expect markers_on(lost, at(280.0, 400.0)).is_empty()
}

// The camera lags behind a slime, so here it's anywhere within 150 pixels of where it should be.
test "in any play on any screen, what's out of view is marked at the edge, and nothing is hidden" {
  set_time_limit(120s)
  var game = Game(dungeons.all[each(0..dungeons.all.size)]), dice = random.new(each(0..2))
  screens = [at(320.0, 290.0), at(568.0, 220.0), at(390.0, 540.0), at(844.0, 320.0)]
  while game.fate is :swallowed and game.seconds() < 60.0 {
    screen = screens[dice.below(4)]
    var camera =
      framing.following(game.heart(), game.floor.size(), screen, 1.0 + 0.3 * dice.float())
    camera.center += Vector.toward(dice.float() * 6.3) * (dice.float() * 150.0)
    pad = Rect { center: at(90.0, screen.y - 45.0), reach: at(80.0, 34.0) }
    markers = arrange(game, camera, screen, [pad])

    var places = game.locks.map(lock => (Subject.door(lock.teeth), lock.mouth))
    strongest = game.strengths().max() else 0
    if strongest > 0 and game.strengths().find(strongest) is some(i) {
      places.push((:smell(game.smells[i].lure), game.smells[i].place))
    }

    (first, last) = (camera.to_world(Vector {}, screen), camera.to_world(screen, screen))
    unseen =
      places.filter(((_, it)) => not (first.x <= it.x <= last.x and first.y <= it.y <= last.y))
    expect markers.map(it => it.subject) == unseen.map(it => it.0)
    for i, marker in markers {
      Rect { center, reach } = marker.area
      (before, after) = (center - reach, screen - center - reach)
      expect ([before.x, before.y, after.x, after.y].min() else 1.0).abs() < 0.001
      expect marker.direction.dot((unseen[i].1 - camera.to_world(center, screen)).unit()) > 0.999
      expect markers.count(it => it.area.overlaps(marker.area)) == 1
        and not pad.overlaps(marker.area)
      for bead in game.pose().beads() {
        offset = camera.to_screen(bead, screen) - center
        expect max(offset.x.abs() - reach.x, offset.y.abs() - reach.y) > 12.9 * camera.scale
      }
    }

    _ = run(edit game, any_helm(edit dice), 20)
  }
}
