// Finds where a part that waits lies, among the grains and in the basket.
import ./alphabet { letter_height }
import ./basket
import ./ink { ink_in }
import ./layout { Line, top_of }
import ./message { Span }
import ./vector { Vector }

// A part of the message that waits. Its grains run from one share of them all to another.
pub data Part { from: F64, to: F64, runs: List<Run> }

// The stretch of a line that a part takes up, through the middle of its letters. It starts or ends
// mid-word if the next character on that side, on the same line, has no space between.
pub data Run { left: Vector, right: Vector, starts_mid_word: Bool, ends_mid_word: Bool }

pub fn part_at(span: Span, text: Str, lines: [Line], scale: F64) -> Part {
  cuts = cut_at(span, text, lines)
  var runs = List<Run>()
  for row, cut in cuts {
    own = cut.own.trim()
    if own.is_empty() { continue }
    across = alphabet.write(cut.before + own).width - lines[row].width / 2.0
    right = basket.middle + Vector(across, top_of(row, lines.size) + letter_height / 2.0) * scale
    runs.push(Run {
      left: right - Vector(alphabet.write(own).width * scale, 0.0),
      right,
      starts_mid_word: not (cut.before.is_empty() or cut.before.ends_with(" ")),
      ends_mid_word: not (cut.after.is_empty() or cut.own.ends_with(" ")),
    })
  }

  from = cuts.sum(cut => ink_to_write(cut.before))
  to = from + cuts.sum(cut => ink_to_write(cut.own))
  whole = to + cuts.sum(cut => ink_to_write(cut.after))
  Part { from: from / whole, to: to / whole, runs }
}

// What a line has before a span, in it and after it.
data Cut { before: Text = "", own: Text = "", after: Text = "" }

// A space, or a hyphen that was added to break a word, goes with the character before it.
fn cut_at(span: Span, text: Str, lines: [Line]) -> List<Cut> {
  typed = text.replace(" ", "").chars.list()
  var cuts = List<Cut>(), count = 0
  for line in lines {
    var cut = Cut {}
    for letter in line.text.chars {
      if typed.get(count) == letter { count += 1 }
      if count <= span.from {
        cut.before.push_char(letter)
      } else if count <= span.to {
        cut.own.push_char(letter)
      } else {
        cut.after.push_char(letter)
      }
    }

    cuts.push(cut)
  }

  cuts
}

fn ink_to_write(text: Str) -> F64 { ink_in(alphabet.write(text).strokes) }
