import ./basket
import ./lettering { Lettering }
import ./vector { Vector }

const polite = Joke { said: "No trouble at all", meant: "This took three days" }

fn wait(edit sifting: Sifting, ticks: Int) {
  for _ in 0..ticks { sifting.advance() }
}

test "the opening's flour is no thicker on the hidden letters than beside them" {
  specks = polite.opening().flour.map(Vector.at)
  letters = Lettering(polite.meant).places(300, 0.0)
  on = letters.sum(place => specks.count(speck => (speck - place).length() < 12.0))
  beside = letters.sum(
    place => specks.count(speck => (speck - place - Vector(31.0, 31.0)).length() < 12.0)
  )
  expect 0.85 < F64(on) / F64(beside) < 1.15
}

test "the physics comes to rest by itself, so no grain is frozen in the air or dragged home" {
  var sifting = Sifting(each(polite, Joke { said: "I", meant: "W".repeat(50) }))
  for _ in 0..each(1, 8, 9) { sifting.apply(:tap(Vector(1000.0, 1300.0))) }
  wait(edit sifting, settling_ticks - 1)
  before = sifting.frame
  sifting.advance()
  expect sifting.frame == before and sifting.meal.advance() == before
}

test "rocking alone leaves the punchline covered, and then one tap clears it" {
  var sifting = Sifting(polite)
  for swing in 0..40 {
    sifting.apply(:lean(Vector(if swing % 2 == 0 { 70.0 } else { -70.0 }, 0.0)))
    wait(edit sifting, 5)
  }

  wait(edit sifting, 200)
  expect sifting.stage == :shaking
  expect sifting.frame.crumbs.count(crumb => crumb.y < 1300) == 170

  sifting.apply(:tap(basket.middle))
  wait(edit sifting, 75)
  expect sifting.stage == :clear and sifting.frame == polite.ending()
}

test "the grains can be gathered for another joke partway through" {
  var sifting = Sifting(polite)
  sifting.apply(:tap(basket.middle))
  wait(edit sifting, 20)
  other = Joke { said: "Fine", meant: "Not fine" }
  sifting.gather(other, 20)
  wait(edit sifting, 20)
  expect sifting.stage == :waiting and sifting.frame == other.opening()
  expect sifting.shake().progress == 0.0
}
