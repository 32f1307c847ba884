// Lays a message out as large as the basket allows, and finds places for grains along its letters.
import random
import unicode
import ./alphabet { Stroke, Writing, letter_height }
import ./basket
import ./message { Span }
import ./vector { Vector }

const line_pitch = 15.5
const largest_scale = 34.0

// Crumbs are too coarse for smaller letters, and the GIF soon is too. The page's own lines never
// come down to this.
const smallest_scale = 6.0

// About 22 letters. A wider word is broken, since it would be too small to read on one line.
const widest_word = 200.0

// The letters stay within this share of the way to the rim.
const margin = 0.87

pub type Lettering {
  pub readonly lines: List<Text>,
  pub readonly strokes: List<Stroke>,
  // How many of the poster's units there are to one of the alphabet's.
  pub readonly scale: F64,
  // What's in brackets, in reading order, or else the last word.
  pub readonly parts: List<Part>,
}

// A part of the message that waits. Its grains run from one share of them all to another.
pub data Part { from: F64, to: F64, runs: List<Run> }

// The stretch of a line that a part takes up, through the middle of its letters.
pub data Run { left: Vector, right: Vector, starts_mid_word: Bool, ends_mid_word: Bool }

data Line { text: Text, width: F64, ends_mid_word: Bool = false }

pub fn Lettering.new(typed: Str) -> Lettering {
  // Lines that were broken with bars are kept, with none joined, split or moved.
  spec between_bars = message.spelled_lines(typed)
  claim if between_bars.size > 1 { result.lines == between_bars }

  own_lines = message.spelled_lines(typed)
  text = own_lines.join(" ")
  lines = if own_lines.size > 1 { own_lines.map(kept_line) } else { best_wrapping(words_of(text)) }
  (centered, scale) = laid_out(lines)
  var spans = message.bracketed(typed)
  if spans.is_empty() { spans.push(last_word(text)) }
  Lettering {
    lines: lines.map(line => line.text),
    strokes: centered.placed(basket.middle, scale),
    scale,
    parts: spans.map(span => part_at(span, text, lines, scale)),
  }
}

// Whether these lines, kept as they are, would fit the basket only at a size that can't be read.
pub fn is_too_small(lines: [Text]) -> Bool { laid_out(lines.map(kept_line)).1 < smallest_scale }

// The lines, centered on the origin, and the largest scale at which they fit the basket.
fn laid_out(lines: [Line]) -> (Writing, F64) {
  var centered = Writing {}
  for row, line in lines {
    corner = Vector(-line.width / 2.0, top_of(row, lines.size))
    centered.strokes.append(alphabet.write(line.text).placed(corner, 1.0))
  }

  // An accent or a comma can stick out past the corner of its line.
  var scale = fitting_scale(lines)
  for place in centered.strokes.flatten() {
    scale = min(scale, margin / basket.outness(basket.middle + place))
  }

  (centered, scale)
}

// Places for so many grains, evenly spaced in reading order. Each strays from the line by up to
// `spread`, which is in the alphabet's units.
pub fn Lettering.places(self, count: Size, spread: F64) -> List<Vector> {
  claim result.size == count

  places_along(@strokes, count, spread * @scale)
}

// Punctuation that stands alone, such as a smiley, goes with the word before it. A message of one
// word has all of its punctuation.
fn last_word(text: Str) -> Span {
  words = text.words().list()
  from = words.find_last_where(is_word) else 0
  lead = if words[..from].any(is_word) { words[..from].join("") } else { "" }
  Span { from: lead.char_count(), to: words.join("").char_count() }
}

fn is_word(text: Str) -> Bool { text.chars.any(is_letter_or_digit) }

fn is_letter_or_digit(letter: Char) -> Bool { unicode.is_letter(letter) or letter.is_digit() }

fn part_at(span: Span, text: Str, lines: [Line], scale: F64) -> Part {
  cuts = cut_at(span, text, lines)
  var runs = List<Run>()
  for row, cut in cuts {
    own = cut.own.trim()
    if own.is_empty() { continue }
    across = alphabet.write(cut.before + own).width - lines[row].width / 2.0
    right = basket.middle + Vector(across, top_of(row, lines.size) + letter_height / 2.0) * scale
    runs.push(Run {
      left: right - Vector(alphabet.write(own).width * scale, 0.0),
      right,
      starts_mid_word: not (cut.before.is_empty() or cut.before.ends_with(" ")),
      ends_mid_word: not (cut.after.is_empty() or cut.own.ends_with(" ")),
    })
  }

  from = cuts.sum(cut => ink_to_write(cut.before))
  to = from + cuts.sum(cut => ink_to_write(cut.own))
  whole = to + cuts.sum(cut => ink_to_write(cut.after))
  Part { from: from / whole, to: to / whole, runs }
}

// What a line has before a span, in it and after it.
data Cut { before: Text = "", own: Text = "", after: Text = "" }

// A space, or a hyphen that was added to break a word, goes with the character before it.
fn cut_at(span: Span, text: Str, lines: [Line]) -> List<Cut> {
  typed = text.replace(" ", "").chars.list()
  var cuts = List<Cut>(), count = 0
  for line in lines {
    var cut = Cut {}
    for letter in line.text.chars {
      if typed.get(count) == letter { count += 1 }
      if count <= span.from {
        cut.before.push_char(letter)
      } else if count <= span.to {
        cut.own.push_char(letter)
      } else {
        cut.after.push_char(letter)
      }
    }

    cuts.push(cut)
  }

  cuts
}

fn ink_to_write(text: Str) -> F64 { ink_in(alphabet.write(text).strokes) }

// The width is added up word by word, as in `wrapped`, so that a bar where the page would have
// broken the line anyway doesn't move a grain.
fn kept_line(text: Str) -> Line {
  claim result.text == text

  var width = 0.0
  for i, word in text.words().list() {
    gap = if i == 0 { 0.0 } else { alphabet.word_gap }
    width += gap + alphabet.write(word).width
  }

  Line { text, width }
}

fn words_of(text: Str) -> List<Line> { text.words().list().flat_map(parts_of) }

fn parts_of(word: Str) -> List<Line> {
  width = alphabet.write(word).width
  if width <= widest_word { return [Line { text: word, width }] }

  (head, tail) = halves_of(word)
  parts_of(head).map(part => Line { ..part, ends_mid_word: true }) + parts_of(tail)
}

// Breaks a word after punctuation of its own if it can, and otherwise in the middle.
fn halves_of(word: Str) -> (Text, Text) {
  letters = word.chars.list()
  middle = letters.size / 2
  var joints = List<Int>()
  for at in 3..letters.size {
    if letters[at - 1] is '-' | '–' | '—' | '/' | '.' | ',' and is_letter_or_digit(letters[at]) {
      joints.push(at)
    }
  }

  cut = joints.min_by(at => (at - middle).abs()) else middle
  hyphen = if letters[cut - 1..cut + 1].all(is_letter_or_digit) { "-" } else { "" }
  (text_of(letters[..cut]) + hyphen, text_of(letters[cut..]))
}

fn text_of(letters: [Char]) -> Text { letters.map(letter => "{letter}").join("") }

// Tries lines of every width, the widest first, and keeps the best.
fn best_wrapping(words: [Line]) -> List<Line> {
  var best = wrapped(words, F64.infinity())
  for width in reverse 0..200 {
    lines = wrapped(words, F64(width))
    if merit(lines) > merit(best) { best = lines }
  }

  best
}

// Few lines read better than many, so each has to earn its place with larger letters.
fn merit(lines: [Line]) -> F64 { fitting_scale(lines) * 0.92.powi(lines.size) }

fn wrapped(words: [Line], widest: F64) -> List<Line> {
  var lines = List<Line>()
  for word in words {
    if edit lines.last() is some(line)
        and not line.ends_mid_word
        and line.width + alphabet.word_gap + word.width <= widest {
      line.text.add(" {word.text}")
      line.width += alphabet.word_gap + word.width
      line.ends_mid_word = word.ends_mid_word
    } else {
      lines.push(word)
    }
  }

  lines
}

fn fitting_scale(lines: [Line]) -> F64 {
  var scale = largest_scale
  for row, line in lines {
    top = top_of(row, lines.size)
    corner = Vector(line.width / 2.0, max(top.abs(), (top + letter_height).abs()))
    scale = min(scale, margin / basket.outness(basket.middle + corner))
  }

  scale
}

fn top_of(row: Int, rows: Int) -> F64 {
  (F64(row) - F64(rows - 1) / 2.0) * line_pitch - letter_height / 2.0
}

// A straight part of a stroke, with the length of all the line that comes before it.
data Piece { from: Vector, to: Vector, ink_before: F64 }

fn pieces_of(strokes: [Stroke]) -> List<Piece> {
  var pieces = List<Piece>(), ink = 0.0
  for stroke in strokes {
    for i in 1..stroke.size {
      pieces.push(Piece { from: stroke[i - 1], to: stroke[i], ink_before: ink })
      ink += (stroke[i] - stroke[i - 1]).length()
    }
  }

  pieces
}

fn ink_in(strokes: [Stroke]) -> F64 {
  pieces_of(strokes).sum(piece => (piece.to - piece.from).length())
}

pub fn places_along(strokes: [Stroke], count: Size, reach: F64) -> List<Vector> {
  pieces = pieces_of(strokes)
  spacing = ink_in(strokes) / F64(count)
  var rng = random.new(1)
  List.filled_by(count, i => {
    place_along(pieces, (F64(i) + 0.5) * spacing) + Vector.scattered(edit rng) * reach
  })
}

fn place_along(pieces: [Piece], ink: F64) -> Vector {
  piece = pieces[pieces.partition_point(it => it.ink_before <= ink) - 1]
  piece.from + (piece.to - piece.from).with_length(ink - piece.ink_before)
}
