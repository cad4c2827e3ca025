// Shifts the picture as the key nears a keyhole, to keep both in view and out from under the pads.
import ../rules/key { half_length }
import ../rules/lock { Lock }
import ../rules/vector { Vector }
import ./camera { Camera }
import ./doors
import ./ink { at }
import ./rect { Rect }

// The key is docking while its middle is this near a keyhole.
const docking_range = 2.0 * half_length

// For each pixel that it's further off, the picture may stray by this many, so it never jumps.
const leeway = 3.0

// This many of the screen's pixels are left round the key and the keyhole.
const margin = 4.0

// `key` is the key's middle. A camera that already shows what it should is left just as it is.
pub fn frame_docking(
  edit camera: Camera,
  key: Vector,
  locks: [Lock],
  screen: Vector,
  pads: [Rect],
) {
  // The nearest keyhole has the last word.
  for lock in locks.sorted_by(lock => -lock.mouth.distance_to(key)) {
    window = window_for(lock, screen, pads) else continue
    slack = leeway * max(lock.mouth.distance_to(key) - docking_range, 0.0)
    fit(edit camera, area_of(key, lock).inset(slack), window, screen)
  }
}

// It has room for the key to lie any way, so that turning doesn't shake the picture.
fn area_of(key: Vector, lock: Lock) -> Rect {
  doors.keyhole_extent(lock).joined(Rect.square(key, half_length))
}

// The part of the screen to dock in, which is above the pads or between two of them. The choice
// doesn't depend on where the key is, or the picture would jump from one to the other.
fn window_for(lock: Lock, screen: Vector, pads: [Rect]) -> Rect? {
  picture = Rect.between(Vector {}, screen)
  row = pads.filter(pad => pad.overlaps(picture)).sorted_by(pad => pad.center.x)
  top = row.map(pad => pad.low().y).min() else screen.y
  var windows: List<Rect> = [Rect.between(Vector {}, at(screen.x, top))]
  for i in 1..row.size {
    windows.push(Rect.between(at(row[i - 1].high().x, 0.0), at(row[i].low().x, screen.y)))
  }

  // The most that it has to hold is a key that's straight in front, or one that's off to the side.
  in_front = area_of(lock.mouth - lock.inward * docking_range, lock).size()
  aside = area_of(lock.mouth + lock.inward.across() * docking_range, lock).size()
  most = at(max(in_front.x, aside.x), max(in_front.y, aside.y))
  windows
    .map(window => window.inset(margin))
    .filter(window => window.size().x > 0.0 and window.size().y > 0.0)
    .max_by(window => min(window.size().x / most.x, window.size().y / most.y))
}

// Zooms out and shifts as little as it takes to show an area of the world in a window of the
// screen. An area that has been inset by more than its size asks for less than any point would.
fn fit(edit camera: Camera, area: Rect, window: Rect, screen: Vector) {
  (wanted, room) = (area.size(), window.size())
  if wanted.x * camera.scale > room.x { camera.scale = room.x / wanted.x }
  if wanted.y * camera.scale > room.y { camera.scale = room.y / wanted.y }

  least = area.high() - (window.high() - screen / 2.0) / camera.scale
  most = area.low() - (window.low() - screen / 2.0) / camera.scale
  camera.center.x = max(least.x, min(camera.center.x, most.x))
  camera.center.y = max(least.y, min(camera.center.y, most.y))
}
