// The game that's being played, and the clock that drives it.
import ./art/scene { Scene }
import ./controls
import ./rules/dungeons
import ./rules/game { Game }
import ./rules/urge { ticks_per_second }

const tick_seconds = 1.0 / F64(ticks_per_second)

pub var plan = dungeons.all[0]
pub var game = Game(@plan)
pub var scene = Scene(@game)

// Time that has passed, and is too short for a tick.
var spare_seconds = 0.0

pub fn pass_time(seconds: F64) {
  @spare_seconds += seconds

  // Rounding to the nearest tick keeps a screen of 60 frames a second at one tick to a frame.
  while @spare_seconds > tick_seconds / 2.0 {
    @spare_seconds -= tick_seconds
    helm = controls.helm()
    events = @game.advance(helm)
    @scene.advance(@game, helm, events)
  }
}
