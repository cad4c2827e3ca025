test "a pixel leads back to the point that's drawn there" {
  camera = Camera { center: Vector { x: 300.0, y: 200.0 }, scale: 2.0 }
  screen = Vector { x: 800.0, y: 600.0 }
  expect camera.to_world(Vector { x: 500.0, y: 100.0 }, screen) == Vector { x: 350.0, y: 100.0 }
}
