// A message as strokes in the basket, with the places of its parts and of its grains.
import ./alphabet { Stroke }
import ./basket
import ./ink { places_along }
import ./layout
import ./message
import ./part { Part, part_at }
import ./vector { Vector }

pub type Lettering {
  pub readonly lines: List<Text>,
  pub readonly strokes: List<Stroke>,
  // How many of the poster's units there are to one of the alphabet's.
  pub readonly scale: F64,
  // What waits, in reading order.
  pub readonly parts: List<Part>,
}

pub fn Lettering.new(typed: Str) -> Lettering {
  // Lines that were broken with bars are kept, with none joined, split or moved.
  spec between_bars = message.spelled_lines(typed)
  claim if between_bars.size > 1 { result.lines == between_bars }

  own_lines = message.spelled_lines(typed)
  text = own_lines.join(" ")
  lines = layout.lines_for(own_lines)
  (centered, scale) = layout.laid_out(lines)
  spans = message.what_waits(typed).spans_in(text)
  Lettering {
    lines: lines.map(line => line.text),
    strokes: centered.placed(basket.middle, scale),
    scale,
    parts: spans.map(span => part_at(span, text, lines, scale)),
  }
}

// Places for so many grains, evenly spaced in reading order. Each strays from the line by up to
// `spread`, which is in the alphabet's units.
pub fn Lettering.places(self, count: Size, spread: F64) -> List<Vector> {
  claim result.size == count

  places_along(@strokes, count, spread * @scale)
}
