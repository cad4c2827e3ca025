test "the arrows and the letters W, A, S and D hold the same four controls" {
  codes =
    each(["ArrowUp", "ArrowLeft", "ArrowDown", "ArrowRight"], ["KeyW", "KeyA", "KeyS", "KeyD"])
  expect codes.filter_map(control_for) == [:forward, :left, :backward, :right]
}
