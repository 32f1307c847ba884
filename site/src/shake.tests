fn wait(edit shake: Shake, ticks: Int) {
  for _ in 0..ticks { shake.advance() }
}

test "eight taps do all but the last, which is the ninth" {
  var shake = Shake {}
  for taps in 1..=8 {
    expect not shake.is_poised()
    shake.apply(:tap(basket.middle))
    wait(edit shake, 20)
    expect shake.progress == F64(taps) / 8.0
  }

  expect shake.is_poised() and not shake.had_last_tap
  shake.apply(:tap(basket.middle))
  wait(edit shake, 30)
  expect shake.had_last_tap and shake.progress == final_progress
}

test "holding the basket to one side does no more work, and it comes back when it's let go" {
  var shake = Shake {}
  shake.apply(:lean(Vector(5000.0, 0.0)))
  wait(edit shake, 500)
  expect shake.basket_at() == Point { x: 1070, y: 700 }
  expect shake.effort.is_near(70.0, 0.001) and shake.agitation == 0.0

  shake.apply(:lean(Vector {}))
  wait(edit shake, 20)
  expect shake.basket_at() == basket.rest
}
