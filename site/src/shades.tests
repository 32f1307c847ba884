import ./basket
import ./picture { Picture }
import ./samples
import ./scenery
import ./shake { Knock }

// A fainter mark would be lost where it lies alone, and show as a hard blotch where several cross.
test "every mark in a saved poster is strong enough to show by itself" {
  picture = Picture(samples.jokes[0].ending(), Knock { at: basket.middle })
  for mark in scenery.slate()
      + scenery.empty_basket()
      + picture.flour
      + picture.crumbs
      + picture.notes {
    painted = on_slate(mark.color, mark.opacity)
    expect all[nearest(painted.red, painted.green, painted.blue)] != on_slate(:slate, 1.0)
  }
}
