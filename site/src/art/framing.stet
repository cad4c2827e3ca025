// Where the camera looks. It glides after the slime, and as the key nears a keyhole it shifts to
// keep both in view and out from under the pads.
import ../rules/game { Game }
import ../rules/key { half_length }
import ../rules/lock { Lock }
import ../rules/vector { Vector }
import ./camera { Camera }
import ./doors
import ./ink { at }
import ./rect { Rect }

// The camera shows this much rock round the plan.
const border = 40.0

// On a small screen the camera follows the slime, and doesn't shrink it below this scale.
const smallest_scale = 0.68

// The key is docking while its middle is this near a keyhole.
const docking_range = 2.0 * half_length

// For each pixel that it's further off, the picture may stray by this many, so it never jumps.
const leeway = 3.0

// This many of the screen's pixels are left round the key and the keyhole.
const margin = 4.0

// A preview shows the whole dungeon. The other two follow the slime, and a lively one also closes
// in as the slime nears a lock.
pub type Shot = preview | steady | lively

// What the camera has to work with in a frame. `pads` are in the screen's pixels.
pub data Viewport { screen: Vector, pads: List<Rect>, shot: Shot }

// The camera, this long after the last frame's. The first frame's starts where it wants to be.
pub fn next_camera(last: Camera?, game: Game, viewport: Viewport, seconds: F64) -> Camera {
  goal = goal_for(game, viewport)
  var camera = last else goal
  glide(edit camera, goal, seconds)
  keep_docking_in_view(edit camera, game, viewport)
  camera
}

pub fn keep_docking_in_view(edit camera: Camera, game: Game, viewport: Viewport) {
  if viewport.shot == :preview { return }
  frame_docking(edit camera, game.pose().center, game.locks, viewport.screen, viewport.pads)
}

fn goal_for(game: Game, viewport: Viewport) -> Camera {
  (heart, world) = (game.heart(), game.floor.size())
  zoom = match viewport.shot {
    :preview => return whole(world, viewport.screen)
    :steady => 1.0
    :lively => {
      to_lock = game.locks.map(lock => lock.mouth.distance_to(heart)).min() else 1000.0
      1.0 + 0.3 * (1.0 - ink.ease(to_lock, 120.0, 240.0))
    }
  }

  following(heart, world, viewport.screen, zoom)
}

fn whole(world: Vector, screen: Vector) -> Camera {
  scale = min(screen.x / (world.x + 2.0 * border), screen.y / (world.y + 2.0 * border))
  Camera { center: world / 2.0, scale }
}

// Looks as nearly at `focus` as it can without leaving the world.
pub fn following(focus: Vector, world: Vector, screen: Vector, zoom: F64) -> Camera {
  scale = max(whole(world, screen).scale, smallest_scale) * zoom
  spare = (world - screen / scale) / 2.0 + Vector { x: border, y: border }
  (spare_x, spare_y) = (max(spare.x, 0.0), max(spare.y, 0.0))
  offset = focus - world / 2.0
  shift = Vector { x: offset.x.clamp(-spare_x, spare_x), y: offset.y.clamp(-spare_y, spare_y) }
  Camera { center: world / 2.0 + shift, scale }
}

fn glide(edit camera: Camera, goal: Camera, seconds: F64) {
  fraction = 1.0 - (-3.0 * seconds).exp()
  camera.center = camera.center.mix(goal.center, fraction)
  camera.scale += (goal.scale - camera.scale) * fraction
}

// `key` is the key's middle. A camera that already shows what it should is left just as it is.
fn frame_docking(edit camera: Camera, key: Vector, locks: [Lock], screen: Vector, pads: [Rect]) {
  // The nearest keyhole has the last word.
  for lock in locks.sorted_by(lock => -lock.mouth.distance_to(key)) {
    window = window_for(lock, screen, pads) else continue
    slack = leeway * max(lock.mouth.distance_to(key) - docking_range, 0.0)
    fit(edit camera, area_of(key, lock).inset(slack), window, screen)
  }
}

// It has room for the key to lie any way, so that turning doesn't shake the picture.
fn area_of(key: Vector, lock: Lock) -> Rect {
  doors.keyhole_extent(lock).joined(Rect.square(key, half_length))
}

// The part of the screen to dock in, which is above the pads or between two of them. The choice
// doesn't depend on where the key is, or the picture would jump from one to the other.
fn window_for(lock: Lock, screen: Vector, pads: [Rect]) -> Rect? {
  picture = Rect.between(Vector {}, screen)
  row = pads.filter(pad => pad.overlaps(picture)).sorted_by(pad => pad.center.x)
  top = row.map(pad => pad.low().y).min() else screen.y
  var windows: List<Rect> = [Rect.between(Vector {}, at(screen.x, top))]
  for i in 1..row.size {
    windows.push(Rect.between(at(row[i - 1].high().x, 0.0), at(row[i].low().x, screen.y)))
  }

  // The most that it has to hold is a key that's straight in front, or one that's off to the side.
  in_front = area_of(lock.mouth - lock.inward * docking_range, lock).size()
  aside = area_of(lock.mouth + lock.inward.across() * docking_range, lock).size()
  most = at(max(in_front.x, aside.x), max(in_front.y, aside.y))
  windows
    .map(window => window.inset(margin))
    .filter(window => window.size().x > 0.0 and window.size().y > 0.0)
    .max_by(window => min(window.size().x / most.x, window.size().y / most.y))
}

// Zooms out and shifts as little as it takes to show an area of the world in a window of the
// screen. An area that has been inset by more than its size asks for less than any point would.
fn fit(edit camera: Camera, area: Rect, window: Rect, screen: Vector) {
  (wanted, room) = (area.size(), window.size())
  if wanted.x * camera.scale > room.x { camera.scale = room.x / wanted.x }
  if wanted.y * camera.scale > room.y { camera.scale = room.y / wanted.y }

  least = area.high() - (window.high() - screen / 2.0) / camera.scale
  most = area.low() - (window.low() - screen / 2.0) / camera.scale
  camera.center.x = max(least.x, min(camera.center.x, most.x))
  camera.center.y = max(least.y, min(camera.center.y, most.y))
}
