// The game that's being played, and the clock that drives it.
import ./art/scene { Scene }
import ./input/controls { Steering }
import ./input/pointer
import ./progress
import ./rules/dungeons
import ./rules/event { Event }
import ./rules/game { Game }
import ./rules/lobby
import ./rules/plan { Plan }
import ./rules/records { Record }
import ./rules/swimming { Helm }
import ./rules/ticks { tick_seconds }
import ./sound

// How long the last animation has to itself, before the result is shown.
const finale_seconds = 2.0

// A hidden tab gets no frames, so a long gap counts as a short one.
const longest_frame_ms = 100.0

pub type Phase = title | ready | playing | paused | over

// Which dungeon this is, counting from 0.
pub var dungeon = 0
pub var phase = Phase.title
pub live plan = if @phase == :title { lobby.room } else { dungeons.all[@dungeon] }
pub var game = Game(lobby.room)
pub var scene = Scene(@game)

pub live win: Record? = if @game.fate is :unlocked(_) {
  Record { ticks: @game.ticks, has_gem: @game.gem is none }
} else {
  none
}

// Time that has passed, and is too short for a tick.
var spare_seconds = 0.0

// Whether the player has asked to square up since the last tick.
var is_snap_due = false

tested claim if @is_snap_due { @phase == :playing }

fn load(plan: Plan, phase: Phase) {
  claim not @is_snap_due

  @game = Game(plan)
  @scene = Scene(@game)
  @phase = phase
  @is_snap_due = false
  pointer.lift_all()
}

pub fn enter(number: Int) {
  @dungeon = number
  load(dungeons.all[number], :ready)
}

pub fn restart() { enter(@dungeon) }
pub fn leave() { load(lobby.room, :title) }

// Starts the slime, or carries on after a pause.
pub fn play() {
  if @phase is :ready | :paused { @phase = :playing }
}

pub fn pause() {
  claim not @is_snap_due

  if @phase == :playing and @game.fate is :swallowed { @phase = :paused }
  @is_snap_due = false
  pointer.lift_all()
}

task pause_when_left {
  loop {
    await Window.wait_for(["blur"])
    pause()
  }
}

// The first touch of a control wakes the slime.
pub fn wake() {
  claim if old @phase == :paused { @phase == :paused and identical(@game, old @game) }

  if @phase == :ready { play() }
}

// Squares the key up in the next tick. If the slime is asleep, this only wakes it.
pub fn square_up() {
  claim @is_snap_due == (old @phase == :playing or old @is_snap_due)
  claim identical(@game, old @game)

  if @phase == :playing { @is_snap_due = true }
  wake()
}

// Waits for the frame after the one that came at `last_ms`, and returns the seconds between them.
pub fn next_frame(edit last_ms: F64) -> F64 {
  now = await Window.next_frame()
  seconds = min(now - last_ms, longest_frame_ms) / 1000.0
  last_ms = now
  seconds
}

pub fn pass_time(seconds: F64, steering: Steering) {
  // Nothing moves in a pause, whatever is held.
  claim if old @phase == :paused {
    @phase == :paused and identical(@game, old @game) and identical(@scene, old @scene)
  }

  if @phase == :paused { return }
  @spare_seconds += seconds

  // Rounding to the nearest tick keeps a screen of 60 frames a second at one tick to a frame.
  while @spare_seconds > tick_seconds / 2.0 {
    @spare_seconds -= tick_seconds
    match @phase {
      :title => _ = advance(lobby.helm(@game))
      :playing => tick(next_helm(steering))
      else => @scene.advance(@game, Helm {}, [])
    }
  }
}

fn next_helm(steering: Steering) -> Helm {
  // A press goes to one tick, and is then used up.
  claim result.squares_up == old @is_snap_due and not @is_snap_due

  helm = Helm { ..steering.helm(@game.pose()), squares_up: @is_snap_due }
  @is_snap_due = false
  helm
}

fn advance(helm: Helm) -> List<Event> {
  events = @game.advance(helm)
  @scene.advance(@game, helm, events)
  events
}

fn tick(helm: Helm) {
  events = advance(helm)
  sound.play(events)

  // A win is saved at once, in case the player leaves before its card comes up.
  if events.any(event => event is :unlocked(_)) and @win is some(win) {
    progress.add_win(@plan.name, win)
  }

  if @scene.seconds_since_end >= finale_seconds { @phase = :over }
}
