import ../helpers { east, hall, north, run, swim }

test "an anvil recuts one tooth when the key touches it, and not when only the slime does" {
  map: List<Text> = [".......", "...w...", ".......", "...S...", ".......", "...*...", "......."]
  cuts: List<key.Cut> = [key.Cut { position: 2, tooth: :short }]
  var game = Game(Plan { name: "Test", hint: "", teeth: [:tall; 4], locks: [], cuts, map })
  expect run(edit game, Helm {}, 30).is_empty()

  expect swim(edit game, north) == [:recut(game.anvils[0])]
  expect game.teeth == [:tall, :tall, :short, :tall] and game.gem is not none
}

test "each anvil makes its own cut" {
  map: List<Text> = [".......", "...w...", ".......", "...S...", ".......", "...x...", "......."]
  cuts: List<key.Cut> = [
    key.Cut { position: 0, tooth: :short },
    key.Cut { position: 3, tooth: :middle },
  ]
  var game = Game(Plan { name: "Test", hint: "", teeth: [:tall; 4], locks: [], cuts, map })
  expect swim(edit game, north * -1.0) is [:recut(_)]
    and game.teeth == [:tall, :tall, :tall, :middle]
  expect swim(edit game, north) is [:recut(_)] and game.teeth == [:short, :tall, :tall, :middle]
}

test "any part of the key picks up the gem, from 16 pixels away" {
  var game = hall("#.........S.........#")

  // These are the tip, the bow and each side, with the way out from there.
  (edge, outward) = each(
    (east * 46.0, east),
    (east * -46.0, east * -1.0),
    (north * 13.0, north),
    (north * -13.0, north * -1.0),
  )
  (distance, is_taken) = each((15.5, true), (16.5, false))
  game.gem = game.pose().center + edge + outward * distance
  _ = game.advance(Helm {})
  expect (game.gem is none) == is_taken
}

test "the gem is picked up once" {
  var game = hall("#.........S.*.......#")
  expect swim(edit game, Vector { x: 1.0 }) == [:took_gem(Vector { x: 600.0, y: 216.0 })]
  expect run(edit game, Helm {}, 30).is_empty() and game.gem is none
}
