// The way back to the opening. Crumbs are tossed from wherever they are to their letters, and the
// flour is shaken loose again.
import ./frame { Frame, crumb_count, flour_count }
import ./point { Point }
import ./vector { Vector, eased }

// Where everything would like to be, this share of the way through.
pub fn partway(from: Frame, to: Frame, share: F64) -> Frame {
  Frame {
    basket: to.basket,
    crumbs: List.filled_by(crumb_count, i => tossed(from.crumbs[i], to.crumbs[i], i, share)),
    flour: List.filled_by(flour_count, i => {
      Vector.at(from.flour[i]).toward(Vector.at(to.flour[i]), eased(share * 1.6)).rounded()
    }),
  }
}

// The last crumb to fall is on top of the heap, so it's the first to go. One that hasn't far to
// travel goes at once, which keeps the letters up with someone's typing.
fn tossed(from: Point, to: Point, index: Int, share: F64) -> Point {
  (start, end) = (Vector.at(from), Vector.at(to))
  farness = min((end - start).length() / 900.0, 1.0)
  delay = 0.5 * farness * (1.0 - F64(index) / F64(crumb_count))
  along = ((share - delay) / (0.25 + 0.25 * farness)).clamp(0.0, 1.0)
  lift = 1100.0 * farness * farness * along * (1.0 - along)
  (start.toward(end, along) - Vector(0.0, lift)).rounded()
}
