const world = Vector { x: 1200.0, y: 560.0 }

test "a large screen shows the whole world, wherever the slime is" {
  screen = Vector { x: 1280.0, y: 800.0 }
  camera = Camera.on(Vector { x: 100.0, y: 100.0 }, world, screen, 1.0)
  expect camera.to_screen(Vector {}, screen) == Vector { x: 40.0, y: 120.0 }
}

test "a phone follows the slime, and stops at the edge of the world" {
  screen = Vector { x: 340.0, y: 700.0 }
  expect Camera.on(Vector { x: 700.0, y: 100.0 }, world, screen, 1.0).center
    == Vector { x: 700.0, y: 280.0 }
  expect Camera.on(Vector {}, world, screen, 1.0).center.x.is_near(210.0, 0.001)
}

test "a pixel leads back to the point that's drawn there" {
  camera = Camera { center: Vector { x: 300.0, y: 200.0 }, scale: 2.0 }
  screen = Vector { x: 800.0, y: 600.0 }
  expect camera.to_world(Vector { x: 500.0, y: 100.0 }, screen) == Vector { x: 350.0, y: 100.0 }
}
