import random
import ../rules/dungeons

const world = Vector { x: 1200.0, y: 560.0 }

test "a large screen shows the whole world, wherever the slime is" {
  screen = Vector { x: 1280.0, y: 800.0 }
  camera = following(Vector { x: 100.0, y: 100.0 }, world, screen, 1.0)
  expect camera.to_screen(Vector {}, screen) == Vector { x: 40.0, y: 120.0 }
}

test "a phone follows the slime, and stops at the edge of the world" {
  screen = Vector { x: 340.0, y: 700.0 }
  expect following(Vector { x: 700.0, y: 100.0 }, world, screen, 1.0).center
    == Vector { x: 700.0, y: 280.0 }
  expect following(Vector {}, world, screen, 1.0).center.x.is_near(210.0, 0.001)
}

// The five pads as they float over a picture of this size: three at the left, and two at the right.
fn pads_over(screen: Vector) -> List<Rect> {
  width = min((screen.x - 64.0) / 5.0, 73.6)
  (first, step) = (12.8 + width / 2.0, width + 9.6)
  [first, first + step, first + 2.0 * step, screen.x - first - step, screen.x - first].map(x => {
    Rect { center: at(x, screen.y - 48.0), reach: at(width / 2.0, 33.6) }
  })
}

fn is_clear(pixel: Vector, screen: Vector, pads: [Rect]) -> Bool {
  0.0 <= pixel.x <= screen.x
    and 0.0 <= pixel.y <= screen.y
    and not pads.any(pad => pad.overlaps(Rect { center: pixel, reach: Vector {} }))
}

// Points all over a keyhole's case, which is 70 by 48, and round a key that may lie any way.
fn sights(key: Vector, lock: Lock) -> List<Vector> {
  [-2.0, 33.0, 68.0].flat_map(depth => {
    [-24.0, 0.0, 24.0].map(side => lock.mouth + lock.inward * depth + lock.inward.across() * side)
  }) + List.filled_by(12, i => key + Vector.toward((30.0 * F64(i)).to_radians()) * 46.0)
}

test "within 92 pixels of any keyhole, both show clear of the pads, wherever the camera was" {
  number = each(0..dungeons.all.size)
  locks = dungeons.all[number].placed_locks()
  var dice = random.new(number)
  for _ in 0..500 {
    screen = at(280.0 + dice.float() * 700.0, 130.0 + dice.float() * 400.0)
    pads = if dice.below(4) == 0 { [] } else { pads_over(screen) }
    lock = locks[dice.below(locks.size)]
    key = lock.mouth + Vector.toward(dice.float() * 6.3) * min(dice.float() * 130.0, 91.999)
    var camera = Camera {
      center: at(dice.float(), dice.float()) * 1400.0,
      scale: 0.2 + dice.float() * 1.5,
    }

    frame_docking(edit camera, key, locks, screen, pads)
    expect sights(key, lock).all(it => is_clear(camera.to_screen(it, screen), screen, pads))
  }
}

// This is the picture on a screen of 568 by 320.
const small = at(568.0, 226.0)

test "as the key goes past a door, the picture never jumps, or shrinks by much" {
  lock = Lock { mouth: at(600.0, 300.0), inward: at(0.0, each(-1.0, 1.0)), teeth: [:tall; 4] }
  (distance, way) = (each(17.0, 50.0, 90.0, 130.0), each(-1.0, 1.0))
  var last: Camera? = none
  for step in -400..=400 {
    key = lock.mouth - lock.inward * distance + at(way * F64(step), 0.0)
    var camera = Camera { center: key, scale: 0.884 }
    frame_docking(edit camera, key, [lock], small, pads_over(small))
    expect camera.scale > 0.8
    if last is some(before) { expect camera.center.distance_to(before.center) < 5.0 }
    if step.abs() > 300 { expect camera == Camera { center: key, scale: 0.884 } }
    last = camera
  }
}

test "a camera is left alone if it shows both already, or if there's no picture to show them in" {
  locks = dungeons.all[0].placed_locks()
  start = Camera { center: at(552.0, 240.0), scale: 1.3 }
  var camera = copy start
  screen = each(at(1280.0, 650.0), at(390.0, 540.0), at(390.0, 0.0), at(1.0, 1.0))
  frame_docking(edit camera, at(600.0, 200.0), locks, screen, [])
  expect camera == start
}
