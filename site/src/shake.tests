fn wait(edit shake: Shake, ticks: Int) {
  for _ in 0..ticks { shake.advance() }
}

test "eight taps do all but the last, which is the ninth" {
  var shake = Shake(1)
  for taps in 1..=8 {
    expect not shake.is_poised()
    shake.apply(:tap(basket.middle))
    wait(edit shake, 20)
    expect shake.progress[0] == F64(taps) / 8.0
  }

  expect shake.is_poised() and not shake.had_last_tap()
  shake.apply(:tap(basket.middle))
  wait(edit shake, 30)
  expect shake.had_last_tap() and shake.progress[0] == final_progress
}

test "holding the basket to one side does no more work, and it comes back when it's let go" {
  var shake = Shake(1)
  shake.apply(:lean(Vector(5000.0, 0.0)))
  wait(edit shake, 500)
  expect shake.basket_at() == Point { x: 1070, y: 700 }
  expect shake.effort.is_near(70.0, 0.001) and shake.agitation == 0.0

  shake.apply(:lean(Vector {}))
  wait(edit shake, 20)
  expect shake.basket_at() == basket.rest
}

test "after eight taps, each tap uncovers the next part, and rocking uncovers none" {
  var shake = Shake(3)
  for _ in 0..8 { shake.apply(:tap(basket.middle)) }
  for progress in [[1.0, 1.0, 1.0], [2.0, 1.0, 1.0], [2.0, 2.0, 1.0]] {
    for side in [-1.0, 1.0].repeat(50) {
      shake.apply(full_lean(side))
      wait(edit shake, 5)
    }

    expect shake.progress == progress and not shake.had_last_tap()
    shake.apply(:tap(basket.middle))
  }

  expect shake.had_last_tap()
}

type Pause = Int where 0 <= it <= 40

test "a part comes on just as a last word would, however soon after another it's tapped" (
  pauses: (Pause, Pause, Pause),
) {
  var shake = Shake(3)
  for _ in 0..8 { shake.apply(:tap(basket.middle)) }
  var last_word = Shake { ..shake, parts: 1 }
  for pause in [pauses.0, pauses.1, pauses.2] {
    wait(edit shake, pause)
    wait(edit last_word, pause)
    shake.apply(:tap(basket.middle))
  }

  last_word.apply(:tap(basket.middle))
  for _ in 0..40 {
    shake.advance()
    last_word.advance()
    expect shake.progress[2] == last_word.progress[0]
  }
}
