const west = Vector { x: -1.0 }

fn poked(ticks_ago: Size) -> Poke? { Poke { ticks_ago, spot: Vector {}, away: west } }

expect choose([3, 9, 4], none) == :follow(1)
expect choose([], none) == :rest
expect choose([0, 0], none) == :rest

test "a tie goes to the first smell, so that the slime doesn't dither" {
  expect choose([2, 7, 7], none) == :follow(1)
}

test "a poke beats any smell for a second and a quarter" {
  expect choose([1_000_000], poked(0)) == :flee(west)
  expect choose([1_000_000], poked(74)) == :flee(west)
  expect choose([1_000_000], poked(75)) == :follow(0)
}
