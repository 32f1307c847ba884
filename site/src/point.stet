// Places on the poster. They're whole numbers, so that the claims about them are exact.

pub const poster_size = 2000

pub type Coordinate = Int where 0 <= it <= poster_size

// The origin is the poster's top left corner. No Point lies off the poster.
pub data Point { x: Coordinate, y: Coordinate }

// Whether the two are at most `reach` apart, both across and down.
pub fn Point.is_near(self, other: Point, reach: Int) -> Bool {
  (@x - other.x).abs() <= reach and (@y - other.y).abs() <= reach
}

// The closest that this point can be to where it is, while staying near the anchor.
pub fn Point.kept_near(self, anchor: Point, reach: Size) -> Point {
  claim result.is_near(anchor, reach)
  claim if @is_near(anchor, reach) { result == self }

  Point {
    x: @x.clamp(anchor.x - reach, anchor.x + reach),
    y: @y.clamp(anchor.y - reach, anchor.y + reach),
  }
}
