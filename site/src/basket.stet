// The basket's shape, and how it carries things when it's rocked.
import ./point { Point }
import ./vector { Vector }

// Where the middle of the basket is when nobody is moving it.
pub const rest = Point { x: 1000, y: 700 }
pub const middle = Vector.at(rest)

// The basket is seen from a little in front, so its rim is an ellipse.
pub const half_width = 880.0
pub const half_height = 580.0

// The rim is wrapped, from the basket's edge out to this share.
pub const outer_rim = 1.04

// No part of a basket at rest is below this.
pub const lowest = rest.y + (half_height * outer_rim).ceil().to_int_clamped()

pub const furthest_lean = Vector(70.0, 36.0)
const tilt_per_unit = 0.0008

// How far out a place is, from 0 at the middle to 1 on the rim.
pub fn outness(place: Vector) -> F64 {
  Vector((place.x - middle.x) / half_width, (place.y - middle.y) / half_height).length()
}

// The place at this angle from the middle, and this share of the way to the rim.
pub fn place_at(angle: F64, share: F64) -> Vector {
  middle + Vector(angle.cos() * half_width, angle.sin() * half_height) * share
}

// The same place, or else the nearest toward the middle that's no further out than this share.
pub fn kept_inside(place: Vector, share: F64) -> Vector {
  out = outness(place)
  if out > share { middle.toward(place, share / out) } else { place }
}

// However hard it's pulled, the basket stays on the poster.
pub fn limited_lean(lean: Vector) -> Vector {
  Vector(
    lean.x.clamp(-furthest_lean.x, furthest_lean.x),
    lean.y.clamp(-furthest_lean.y, furthest_lean.y),
  )
}

// The basket dips on the side that it has moved to. This is that angle, in radians.
pub fn tilt(basket_at: Point) -> F64 { F64(basket_at.x - rest.x) * tilt_per_unit }

// Where on the slate a place in the basket is, once the basket has moved.
pub fn carried(place: Vector, basket_at: Point) -> Vector {
  from_middle = place - middle
  across = Vector.heading(tilt(basket_at))
  Vector.at(basket_at) + across * from_middle.x + Vector(-across.y, across.x) * from_middle.y
}
