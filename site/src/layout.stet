// Breaks a message into lines, and makes them as large as the basket allows.
import ./alphabet { Writing, is_letter_or_digit, letter_height }
import ./basket
import ./vector { Vector }

const line_pitch = 15.5
const largest_scale = 34.0

// Crumbs are too coarse for smaller letters, and the GIF soon is too. The page's own lines never
// come down to this.
const smallest_scale = 6.0

// About 22 letters. A wider word is broken, since it would be too small to read on one line.
const widest_word = 200.0

// The letters stay within this share of the way to the rim.
const margin = 0.87

// Widths are in the alphabet's units.
pub data Line { text: Text, width: F64 }

// A word, or one piece of a broken word. Each piece but the last ends its line.
data Word { text: Text, width: F64, ends_line: Bool = false }

// Lines that were broken with bars are kept. Without any, the page picks the lines.
pub fn lines_for(between_bars: [Text]) -> List<Line> {
  claim if between_bars.size > 1 { result.map(line => line.text) == between_bars }

  if between_bars.size > 1 { return between_bars.map(kept_line) }
  best_wrapping(between_bars[0].words().list().flat_map(pieces_of))
}

// Whether these lines, kept as they are, would fit the basket only at a size that can't be read.
pub fn is_too_small(lines: [Text]) -> Bool { laid_out(lines.map(kept_line)).1 < smallest_scale }

// The lines, centered on the origin, and the largest scale at which they fit the basket.
pub fn laid_out(lines: [Line]) -> (Writing, F64) {
  var centered = Writing {}
  for row, line in lines {
    corner = Vector(-line.width / 2.0, top_of(row, lines.size))
    centered.strokes.append(alphabet.write(line.text).placed(corner, 1.0))
  }

  // An accent or a comma can stick out past the corner of its line.
  var scale = fitting_scale(lines)
  for place in centered.strokes.flatten() {
    scale = min(scale, margin / basket.outness(basket.middle + place))
  }

  (centered, scale)
}

fn fitting_scale(lines: [Line]) -> F64 {
  var scale = largest_scale
  for row, line in lines {
    top = top_of(row, lines.size)
    corner = Vector(line.width / 2.0, max(top.abs(), (top + letter_height).abs()))
    scale = min(scale, margin / basket.outness(basket.middle + corner))
  }

  scale
}

pub fn top_of(row: Int, rows: Int) -> F64 {
  (F64(row) - F64(rows - 1) / 2.0) * line_pitch - letter_height / 2.0
}

// The width is added up word by word, as in `wrapped`, so that a bar where the page would have
// broken the line anyway doesn't move a grain.
fn kept_line(text: Str) -> Line {
  claim result.text == text

  var width = 0.0
  for i, word in text.words().list() {
    gap = if i == 0 { 0.0 } else { alphabet.word_gap }
    width += gap + alphabet.write(word).width
  }

  Line { text, width }
}

fn pieces_of(word: Str) -> List<Word> {
  width = alphabet.write(word).width
  if width <= widest_word { return [Word { text: word, width }] }

  (head, tail) = halves_of(word)
  pieces_of(head).map(piece => Word { ..piece, ends_line: true }) + pieces_of(tail)
}

// Breaks a word after punctuation of its own if it can, and otherwise in the middle.
fn halves_of(word: Str) -> (Text, Text) {
  letters = word.chars.list()
  middle = letters.size / 2
  var joints = List<Int>()
  for at in 3..letters.size {
    if letters[at - 1] is '-' | '–' | '—' | '/' | '.' | ',' and is_letter_or_digit(letters[at]) {
      joints.push(at)
    }
  }

  cut = joints.min_by(at => (at - middle).abs()) else middle
  hyphen = if letters[cut - 1..cut + 1].all(is_letter_or_digit) { "-" } else { "" }
  (text_of(letters[..cut]) + hyphen, text_of(letters[cut..]))
}

fn text_of(letters: [Char]) -> Text { letters.map(letter => "{letter}").join("") }

// Tries lines of every width, the widest first, and keeps the best.
fn best_wrapping(words: [Word]) -> List<Line> {
  var best = wrapped(words, F64.infinity())
  for width in reverse 0..200 {
    lines = wrapped(words, F64(width))
    if merit(lines) > merit(best) { best = lines }
  }

  best
}

// Few lines read better than many, so each has to earn its place with larger letters.
fn merit(lines: [Line]) -> F64 { fitting_scale(lines) * 0.92.powi(lines.size) }

fn wrapped(words: [Word], widest: F64) -> List<Line> {
  var lines = List<Line>(), is_line_ended = false
  for word in words {
    if edit lines.last() is some(line)
        and not is_line_ended
        and line.width + alphabet.word_gap + word.width <= widest {
      line.text.add(" {word.text}")
      line.width += alphabet.word_gap + word.width
    } else {
      lines.push(Line { text: word.text, width: word.width })
    }

    is_line_ended = word.ends_line
  }

  lines
}
