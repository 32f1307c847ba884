import ./basket
import ./fixtures { first_sample, is_in_basket, run_for }
import ./samples
import ./vector { Vector }

// The average number of specks round each of the hidden letters' places, once those are shifted.
// Places under the first message are left out, since it has flour of its own.
fn thickness(shift: Vector) -> F64 {
  var counts = List<Int>()
  for joke in samples.jokes {
    opening = joke.opening()
    for place in Lettering(joke.meant).places(300, 0.0).map(it => (it + shift).rounded()) {
      if opening.crumbs.any(crumb => crumb.is_near(place, 36)) { continue }
      counts.push(opening.flour.count(speck => speck.is_near(place, 12)))
    }
  }

  F64(counts.sum()) / F64(counts.size)
}

test "the opening's flour is no thicker on the hidden letters than beside them" {
  expect 0.85 < thickness(Vector(0.0, 0.0)) / thickness(Vector(31.0, 31.0)) < 1.15
}

test "the physics comes to rest by itself, so no grain is frozen in the air or dragged home" {
  var sifting = Sifting(each(first_sample, Joke { said: "I", meant: "W".repeat(50) }))
  for _ in 0..each(1, 8, 9) { sifting.apply(:tap(Vector(1000.0, 1300.0))) }
  run_for(edit sifting, settling_ticks - 1)
  before = sifting.frame
  sifting.advance()
  expect sifting.frame == before and sifting.meal.advance() == before
}

test "the physics comes to rest after any beat, whether the taps come at once or with pauses" {
  var sifting =
    Sifting(Joke { said: "I", meant: each("[I] [quit][.]", "[W]{"W".repeat(47)}[W][W]") })
  gap = each(0, 80)
  for _ in 0..each(4, 8, 9, 10, 11) {
    run_for(edit sifting, gap)
    sifting.apply(:tap(Vector(1000.0, 1300.0)))
  }

  run_for(edit sifting, settling_ticks - 1)
  before = sifting.frame
  sifting.advance()
  expect sifting.frame == before and sifting.meal.advance() == before
}

test "rocking alone leaves the punchline covered, and then one tap clears it" {
  var sifting = Sifting(first_sample)
  for swing in 0..40 {
    sifting.apply(:lean(Vector(if swing % 2 == 0 { 70.0 } else { -70.0 }, 0.0)))
    run_for(edit sifting, 5)
  }

  run_for(edit sifting, 200)
  expect sifting.stage == :shaking
  expect sifting.frame.crumbs.count(is_in_basket) == 170

  sifting.apply(:tap(basket.middle))
  run_for(edit sifting, 75)
  expect sifting.stage == :clear and sifting.frame == first_sample.ending()
}

test "the grains can be gathered for another joke partway through" {
  var sifting = Sifting(first_sample)
  sifting.apply(:tap(basket.middle))
  run_for(edit sifting, 20)
  other = Joke { said: "Fine", meant: "Not fine" }
  sifting.gather(other, 20)
  run_for(edit sifting, 20)
  expect sifting.stage == :waiting and sifting.frame == other.opening()
  expect sifting.shake().progress[0] == 0.0
}
