// Smooth geometry, for working out shapes and motion. What's shown is rounded to Points.
import json { Json }
import math { tau }
import random { Rng }
import ./point { Point, poster_size }

// A position or a velocity, with y pointing down.
pub data Vector { x: F64 = 0.0, y: F64 = 0.0 }
pub Vector is vector
pub Vector is Json

pub fn Vector.new(x: F64, y: F64) -> Vector { Vector { x, y } }
pub fn Vector.at(point: Point) -> Vector { Vector(F64(point.x), F64(point.y)) }

// An angle of zero points right, and angles grow clockwise.
pub fn Vector.heading(angle: F64) -> Vector { Vector(angle.cos(), angle.sin()) }

// Anywhere in a circle of radius 1, with every part as likely as any other.
pub fn Vector.scattered(edit rng: Rng) -> Vector {
  Vector.heading(rng.float() * tau) * rng.float().sqrt()
}

pub fn Vector.length(self) -> F64 { (@x * @x + @y * @y).sqrt() }

// A vector of zero has no direction, and stays zero.
pub fn Vector.with_length(self, length: F64) -> Vector {
  if @length() == 0.0 { self } else { self * (length / @length()) }
}

// The place that's this share of the way to the other.
pub fn Vector.toward(self, other: Vector, share: F64) -> Vector { self + (other - self) * share }

// The nearest place on the poster.
pub fn Vector.rounded(self) -> Point {
  Point {
    x: (@x + 0.5).to_int_clamped(0, poster_size),
    y: (@y + 0.5).to_int_clamped(0, poster_size),
  }
}

// Runs from 0 to 1 as the share does, starting and stopping gently.
pub fn eased(share: F64) -> F64 {
  along = share.clamp(0.0, 1.0)
  along * along * (3.0 - 2.0 * along)
}
