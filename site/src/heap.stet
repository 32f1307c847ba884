// The heap under the basket, where the crumbs land.
import math { pi }
import random { Rng }
import ./frame { crumb_count }
import ./point { Point }
import ./vector { Vector }

// The middle of the heap's base.
pub const base = Vector(820.0, 1748.0)

// No crumb in the heap is higher than this, which is well below the basket.
pub const top = 1470

const half_width = 400.0
const height = 245.0
const depth = 42.0

// A place for each crumb, in the order that they fall, so that the heap grows from the ground up.
pub fn places() -> List<Point> {
  claim result.size == crumb_count
  claim every place in result { place.y >= top }

  var rng = random.new(4)
  List.filled_by(crumb_count, i => {
    grown = (F64(i + 1) / F64(crumb_count)).sqrt()
    place = (base + on_surface(edit rng) * grown + Vector.scattered(edit rng) * 12.0).rounded()
    Point { x: place.x, y: max(place.y, top) }
  })
}

// Somewhere on the edge of the finished heap. A few crumbs roll clear of it.
fn on_surface(edit rng: Rng) -> Vector {
  across = rng.float() * 2.0 - 1.0
  if rng.chance(0.05) {
    return Vector(across * half_width * 1.4, rng.float() * depth * 1.3)
  }

  if rng.chance(0.2) {
    return Vector(across * half_width, depth * (1.0 - across * across).sqrt())
  }

  mound = 0.25 + 0.25 * (across * pi).cos() + 0.5 * (1.0 - across.abs())
  Vector(across * half_width, -height * mound)
}
