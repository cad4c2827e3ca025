import random
import ../helpers { mash, north, run, slant, two_rooms }
import ../pilot

test "a jam is announced once, and the clock goes on during it" {
  var game = two_rooms()
  game.belly = Belly(game.heart(), north.angle())
  expect run(edit game, Helm {}, 600) == [:jammed(game.gaps[0])] and game.ticks == 600
}

test "a jam is announced once even if the key is trailing, and jerks the slime back" {
  var game = two_rooms()
  events = run(edit game, Helm { stroke: :backward }, 290)
    + run(edit game, Helm { turn: :right }, 28)
    + run(edit game, Helm {}, 300)
  expect events == [:jammed(game.gaps[0])]
}

fn straddles_the_wall(game: Game) -> Bool {
  (game.heart().x - 360.0) * (game.pose().center.x - 360.0) < 0.0
}

test "however the player struggles, a jam lasts until the key turns or the slime comes back" {
  set_time_limit(120s)
  var dice = random.new(each(0..4)), jams = 0
  for _ in 0..10 {
    var game = two_rooms()
    pilot.steer(edit game, _ => Helm { stroke: :backward }, it => it.heart().x > 330.0)
    mash(edit game, edit dice, seconds: 15.0, longest: 60, (edit it, helm) => {
      was_jammed = it.jam is not none
      is_announced = it.advance(helm).any(event => event is :jammed(_))
      is_jammed = it.jam is not none
      expect is_announced == (is_jammed and not was_jammed)
      if was_jammed and slant(it) > 51.0 and straddles_the_wall(it) { expect is_jammed }
      if slant(it) < 49.0 or it.heart().distance_to(it.gaps[0].center) > 110.0 {
        expect not is_jammed
      }

      if is_announced { jams += 1 }
    })
  }

  expect jams >= 3
}
