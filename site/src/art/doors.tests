test "in a north wall, a door with its sign is 278 by 82, and its keyhole is 54 by 71" {
  lock = Lock { mouth: at(600.0, 100.0), inward: at(0.0, -1.0), teeth: [:tall; 4] }
  expect extent(lock) == Rect { center: at(661.0, 73.0), reach: at(139.0, 41.0) }
  expect keyhole_extent(lock) == Rect { center: at(600.0, 67.0), reach: at(27.0, 35.5) }
}
