fn polite_crumbs() -> Crumbs {
  Crumbs(spelling(Lettering("No trouble at all")), [Patch { places: [Vector(1400.0, 800.0)] }])
}

fn tap(edit crumbs: Crumbs, edit shake: Shake, ticks: Int) {
  shake.apply(:tap(basket.middle))
  for _ in 0..ticks {
    shake.advance()
    _ = crumbs.advance(shake)
  }
}

test "every crumb hops at a tap, and comes down again" {
  var crumbs = polite_crumbs(), shake = Shake(1)
  tap(edit crumbs, edit shake, 2)
  expect crumbs.all.all(crumb => crumb.height > 10.0)
  tap(edit crumbs, edit shake, 70)
  expect crumbs.all.all(crumb => crumb.height == 0.0)
}

test "each tap sends more over the rim, and those that wait lie on their patch until the last" {
  var crumbs = polite_crumbs(), shake = Shake(1), landed = 0
  for _ in 0..8 {
    tap(edit crumbs, edit shake, 70)
    expect crumbs.all.count(crumb => crumb.motion == :landed) > landed
    landed = crumbs.all.count(crumb => crumb.motion == :landed)
  }

  expect landed == 1030
  expect crumbs.all[1030..].all(crumb => (crumb.place - Vector(1400.0, 800.0)).length() < 160.0)

  tap(edit crumbs, edit shake, 70)
  expect crumbs.advance(shake) == heap.places()
}

test "the heap is clear of the basket" {
  expect heap.places().all(place => basket.outness(Vector.at(place)) > 1.25)
}
