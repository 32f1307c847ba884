fn all_at(x: Int, y: Int) -> Frame {
  place = Point { x, y }
  Frame {
    basket: place,
    crumbs: List.filled(crumb_count, place),
    flour: List.filled(flour_count, place),
  }
}

test "a short move is made in full, and a leap is cut down to a step" {
  expect all_at(500, 500).step_toward(all_at(530, 400)) == all_at(530, 400)
  expect all_at(500, 500).step_toward(all_at(2000, 0)) == all_at(600, 400)
}

test "grains get home on time, even if the physics pulls them the other way" {
  var frame = all_at(1000, 1000)
  for ticks_left in reverse 0..12 {
    frame = frame.step_homeward(all_at(2000, 2000), all_at(30, 700), u8(ticks_left))
  }

  expect frame == all_at(30, 700)
}

test "between two ticks, a grain is partway along its step" {
  expect all_at(500, 500).blended(all_at(600, 420), 0.25) == all_at(525, 480)
}
