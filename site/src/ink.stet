// Measures strokes, and spreads places evenly along them. Ink is a length of line.
import random
import ./alphabet { Stroke }
import ./vector { Vector }

// A straight stretch of a stroke, with the length of all the line that comes before it.
data Segment { from: Vector, to: Vector, ink_before: F64 }

fn segments_of(strokes: [Stroke]) -> List<Segment> {
  var segments = List<Segment>(), ink = 0.0
  for stroke in strokes {
    for i in 1..stroke.size {
      segments.push(Segment { from: stroke[i - 1], to: stroke[i], ink_before: ink })
      ink += (stroke[i] - stroke[i - 1]).length()
    }
  }

  segments
}

pub fn ink_in(strokes: [Stroke]) -> F64 {
  segments_of(strokes).sum(segment => (segment.to - segment.from).length())
}

// Each place strays from the line by up to `reach`.
pub fn places_along(strokes: [Stroke], count: Size, reach: F64) -> List<Vector> {
  segments = segments_of(strokes)
  spacing = ink_in(strokes) / F64(count)
  var rng = random.new(1)
  List.filled_by(count, i => {
    place_along(segments, (F64(i) + 0.5) * spacing) + Vector.scattered(edit rng) * reach
  })
}

fn place_along(segments: [Segment], ink: F64) -> Vector {
  segment = segments[segments.partition_point(it => it.ink_before <= ink) - 1]
  segment.from + (segment.to - segment.from).with_length(ink - segment.ink_before)
}
