fn lift_after(edit winch: Winch, is_pressed: Bool, ticks: Int) -> F64 {
  for _ in 0..ticks { winch.turn(is_pressed) }

  winch.lift()
}

test "a gate takes eight seconds to rise, and then stays up" {
  var winch = Winch(Vector {}, [])
  expect lift_after(edit winch, true, 479) < 1.0 and not winch.is_open()
  expect lift_after(edit winch, true, 1) == 1.0 and winch.is_open()
  expect lift_after(edit winch, false, 600) == 1.0 and winch.is_open()
}

test "a gate that's let go sinks three times as fast as it rose, as far as the floor" {
  var winch = Winch(Vector {}, [])
  expect lift_after(edit winch, true, 360) == 0.75
  expect lift_after(edit winch, false, 40) == 0.5
  expect lift_after(edit winch, false, 600) == 0.0
  expect lift_after(edit winch, true, 120) == 0.25
}
