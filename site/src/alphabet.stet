// Capitals that are drawn with a single line, so that grains can be laid along them.
import unicode
import ./vector { Vector }

// A capital reaches from 0 at its top down to this.
pub const letter_height = 10.0

pub const letter_gap = 3.3
const space_width = 2.4
pub const word_gap = space_width + 2.0 * letter_gap

const curve_pieces = 6

// A line that's drawn without lifting the chalk.
pub type Stroke = List<Vector>

pub data Writing { strokes: List<Stroke> = [], width: F64 = 0.0 }

pub fn can_write(letter: Char) -> Bool { write_letter(letter) is not none }

pub fn is_letter_or_digit(letter: Char) -> Bool { unicode.is_letter(letter) or letter.is_digit() }

// One line of text, which starts at the origin. What can't be written is left out.
pub fn write(text: Str) -> Writing {
  var strokes = List<Stroke>(), x = 0.0
  for letter in text.chars {
    written = write_letter(letter) else continue
    strokes.append(written.placed(Vector(x, 0.0), 1.0))
    x += written.width + letter_gap
  }

  Writing { strokes, width: max(x - letter_gap, 0.0) }
}

pub fn Writing.placed(self, corner: Vector, scale: F64) -> List<Stroke> {
  @strokes.map(stroke => stroke.map(place => corner + place * scale))
}

fn write_letter(letter: Char) -> Writing? {
  if letter == ' ' { return Writing { width: space_width } }

  // There's room for only one accent.
  parts = unicode.nfd("{letter}")
  if parts.char_count() > 2 { return none }

  var written = Writing {}
  for part in parts.chars {
    if written.strokes.is_empty() {
      written.strokes = strokes_of(try outline(part))
      written.width = try written.strokes.flatten().map(place => place.x).max()
    } else {
      mark = Writing { strokes: strokes_of(try accent(part)) }
      written.strokes.append(mark.placed(Vector(written.width / 2.0, 0.0), 1.0))
    }
  }

  written
}

// Reads the part of SVG's path notation that the tables below use: M moves, L draws a line, and Q
// draws a curve.
pub fn strokes_of(path: Str) -> List<Stroke> {
  var strokes = List<Stroke>()
  for command in path.words() {
    numbers = command[1..].split(',').list().map(n => n.to_float() else panic("not a number"))
    end = Vector(numbers[numbers.size - 2], numbers[numbers.size - 1])
    if command[0] == 'M' { strokes.push([]) }

    edit stroke = strokes[strokes.size - 1]
    if command[0] == 'Q' { bend(edit stroke, Vector(numbers[0], numbers[1]), end) }
    stroke.push(end)
  }

  strokes
}

fn bend(edit stroke: Stroke, control: Vector, end: Vector) {
  start = stroke[stroke.size - 1]
  for piece in 1..curve_pieces {
    share = F64(piece) / F64(curve_pieces)
    stroke.push(start.toward(control, share).toward(control.toward(end, share), share))
  }
}

table outline(letter: Char) -> Str? {
  'A'                       => "M0,10 L3.7,0 L7.4,10 M1.3,6.9 L6.1,6.9"
  'B'                       => "M0,4.7 L3,4.7 Q6.2,4.7,6.2,7.3 Q6.2,10,3,10 L0,10 L0,0 L2.8,0 Q5.6,0,5.6,2.3 Q5.6,4.5,3,4.7"
  'C'                       => "M7,1.4 Q6,0,4.2,0 Q0,0,0,5 Q0,10,4.2,10 Q6,10,7,8.6"
  'D'                       => "M0,0 L0,10 L2.2,10 Q6.8,10,6.8,5 Q6.8,0,2.2,0 L0,0"
  'E'                       => "M5.6,0 L0,0 L0,10 L5.6,10 M0,4.9 L4.6,4.9"
  'F'                       => "M5.6,0 L0,0 L0,10 M0,4.9 L4.5,4.9"
  'G'                       => "M7,1.3 Q6,0,4.2,0 Q0,0,0,5 Q0,10,4,10 Q7.5,10,7.5,5.5 L4.2,5.5"
  'H'                       => "M0,0 L0,10 M0,4.9 L6.4,4.9 M6.4,0 L6.4,10"
  'I'                       => "M0,0 L3.2,0 M1.6,0 L1.6,10 M0,10 L3.2,10"
  'J'                       => "M4.8,0 L4.8,7 Q4.8,10,2.3,10 Q0.3,10,0,7.8"
  'K'                       => "M0,0 L0,10 M6,0 L0,6 M2,4.3 L6.4,10"
  'L'                       => "M0,0 L0,10 L5.4,10"
  'M'                       => "M0,10 L0.4,0 L4.4,7.4 L8.4,0 L8.8,10"
  'N'                       => "M0,10 L0,0 L6.6,10 L6.6,0"
  'O'                       => "M4,0 Q0,0,0,5 Q0,10,4,10 Q8,10,8,5 Q8,0,4,0"
  'P'                       => "M0,10 L0,0 L2.8,0 Q6,0,6,2.8 Q6,5.7,2.8,5.7 L0,5.7"
  'Q'                       => "M4,0 Q0,0,0,5 Q0,10,4,10 Q8,10,8,5 Q8,0,4,0 M4.8,7 L8.2,10.8"
  'R'                       => "M0,10 L0,0 L2.8,0 Q6,0,6,2.7 Q6,5.4,2.8,5.4 L0,5.4 M2.9,5.4 L6.3,10"
  'S'                       => "M5.8,1.2 Q4.8,0,3.1,0 Q0.3,0,0.3,2.4 Q0.3,4.1,3.1,4.8 Q6.2,5.6,6.2,7.5 Q6.2,10,3,10 Q1.1,10,0,8.6"
  'T'                       => "M0,0 L7,0 M3.5,0 L3.5,10"
  'U'                       => "M0,0 L0,6.4 Q0,10,3.3,10 Q6.6,10,6.6,6.4 L6.6,0"
  'V'                       => "M0,0 L3.6,10 L7.2,0"
  'W'                       => "M0,0 L2.5,10 L5.3,1.6 L8.1,10 L10.6,0"
  'X'                       => "M0,0 L6.6,10 M6.6,0 L0,10"
  'Y'                       => "M0,0 L3.5,5.4 L7,0 M3.5,5.4 L3.5,10"
  'Z'                       => "M0.2,0 L6.2,0 L0,10 L6.4,10"
  'Æ'                       => "M0,10 L4.8,0 L10.4,0 M5.6,0 L5.6,10 L10.4,10 M5.6,4.9 L9.6,4.9 M1.6,6.9 L5.6,6.9"
  'Œ'                       => "M11,0 L4.4,0 Q0,0,0,5 Q0,10,4.4,10 L11,10 M6,0 L6,10 M6,4.9 L10.2,4.9"
  'Ø'                       => "M4,0 Q0,0,0,5 Q0,10,4,10 Q8,10,8,5 Q8,0,4,0 M7.6,-0.4 L0.4,10.4"
  'Ł'                       => "M1.4,0 L1.4,10 L6.6,10 M0,6.2 L4.2,3.6"
  '0'                       => "M3,0 Q0,0,0,5 Q0,10,3,10 Q6,10,6,5 Q6,0,3,0"
  '1'                       => "M0,2.2 L2.8,0 L2.8,10"
  '2'                       => "M0.2,1.9 Q0.9,0,3,0 Q5.7,0,5.7,2.7 Q5.7,4.8,0,10 L6,10"
  '3'                       => "M0.3,1.2 Q1.2,0,2.9,0 Q5.5,0,5.5,2.3 Q5.5,4.6,2.3,4.7 Q6,4.8,6,7.3 Q6,10,2.9,10 Q1,10,0,8.7"
  '4'                       => "M5,10 L5,0 L0,7 L6.8,7"
  '5'                       => "M5.5,0 L0.9,0 L0.5,4.4 Q6,2.8,6,6.9 Q6,10,2.8,10 Q1,10,0,8.8"
  '6'                       => "M5,0 Q0,0,0,6.4 Q0,10,3.1,10 Q6,10,6,7 Q6,4.1,3.2,4.1 Q1.2,4.1,0.1,5.8"
  '7'                       => "M0,0 L6,0 L2,10"
  '8'                       => "M3,4.6 Q0.4,4.2,0.4,2.3 Q0.4,0,3,0 Q5.6,0,5.6,2.3 Q5.6,4.2,3,4.6 Q0,5.1,0,7.4 Q0,10,3,10 Q6,10,6,7.4 Q6,5.1,3,4.6"
  '9'                       => "M1,10 Q6,10,6,3.6 Q6,0,2.9,0 Q0,0,0,3 Q0,5.9,2.8,5.9 Q4.8,5.9,5.9,4.2"
  '.'                       => "M0,9.5 L0.5,9.5 L0.5,10 L0,10 L0,9.5"
  ','                       => "M1,9.2 Q1.2,10.8,0,11.8"
  ':'                       => "M0,3.5 L0.5,3.5 L0.5,4 L0,4 L0,3.5 M0,9.5 L0.5,9.5 L0.5,10 L0,10 L0,9.5"
  ';'                       => "M0.6,3.5 L1.1,3.5 L1.1,4 L0.6,4 L0.6,3.5 M1,9.2 Q1.2,10.8,0,11.8"
  '!'                       => "M0.25,0 L0.25,6.4 M0,9.5 L0.5,9.5 L0.5,10 L0,10 L0,9.5"
  '¡'                       => "M0,0 L0.5,0 L0.5,0.5 L0,0.5 L0,0 M0.25,3.6 L0.25,10"
  '?'                       => "M0,1.7 Q0.6,0,2.6,0 Q5.2,0,5.2,2.3 Q5.2,3.6,3.8,4.4 Q2.5,5.1,2.5,6.6 M2.2,9.5 L2.7,9.5 L2.7,10 L2.2,10 L2.2,9.5"
  '¿'                       => "M2.5,0 L3,0 L3,0.5 L2.5,0.5 L2.5,0 M2.7,3.4 Q2.7,4.9,1.4,5.6 Q0,6.4,0,7.7 Q0,10,2.6,10 Q4.6,10,5.2,8.3"
  '\'' or '’' or '‘' or 'ʼ' => "M0.5,0 L0,2.8"
  '"' or '“' or '”'         => "M0.4,0 L0,2.8 M2.8,0 L2.4,2.8"
  '-' or '–'                => "M0,5.6 L3.8,5.6"
  '—'                       => "M0,5.6 L8,5.6"
  '_'                       => "M0,10.6 L6,10.6"
  '+'                       => "M0,5.4 L5.6,5.4 M2.8,2.6 L2.8,8.2"
  '='                       => "M0,3.8 L5.4,3.8 M0,7 L5.4,7"
  '*'                       => "M2.4,0 L2.4,5.4 M0,1.3 L4.8,4.1 M4.8,1.3 L0,4.1"
  '/'                       => "M4.4,0 L0,10"
  '<'                       => "M5,2 L0,5.3 L5,8.6"
  '>'                       => "M0,2 L5,5.3 L0,8.6"
  '('                       => "M2.2,-0.6 Q-2.2,5,2.2,10.8"
  ')'                       => "M0,-0.6 Q4.4,5,0,10.8"
  '#'                       => "M2.8,0 L1.4,10 M6.4,0 L5,10 M0.3,3.2 L7.8,3.2 M0,6.8 L7.5,6.8"
  '&'                       => "M7.8,10 L2,3.6 Q0,0,3.2,0 Q6.6,0.6,3.4,4 Q0,5.8,0,7.6 Q0,10,2.8,10 Q6,10,7.4,5.6"
  '%'                       => "M1.7,0 Q0,0,0,2 Q0,4,1.7,4 Q3.4,4,3.4,2 Q3.4,0,1.7,0 M8,0 L1.6,10 M7.9,6 Q6.2,6,6.2,8 Q6.2,10,7.9,10 Q9.6,10,9.6,8 Q9.6,6,7.9,6"
  '$'                       => "M6,1.8 Q4.8,0.8,3.2,0.8 Q0.2,0.8,0.2,2.8 Q0.2,4.3,3.2,4.9 Q6.4,5.6,6.4,7.2 Q6.4,9.2,3.2,9.2 Q1.1,9.2,0,8.1 M3.2,-1 L3.2,11"
  '£'                       => "M6.2,1.2 Q5.5,0,4.1,0 Q1.7,0,1.7,3 Q2.2,8.4,0,10 L6.4,10 M0,5.2 L4.6,5.2"
  '€'                       => "M7.8,0.9 Q6.8,0,5.4,0 Q1.3,0,1.3,5 Q1.3,10,5.4,10 Q6.8,10,7.8,9.1 M0,3.8 L5.4,3.8 M0,6.3 L5,6.3"
  '@'                       => "M6.8,3.6 Q3,2,3,5.6 Q3.2,8.8,6.7,6.2 M6.9,3 Q6.2,7.4,8.2,7.4 Q10,7.2,10,4.6 Q10,0,5.2,0 Q0,0,0,5.4 Q0,11.6,7.4,10.2"
  else                      => none
}

// Each of these is centered on its letter.
table accent(mark: Char) -> Str? {
  '\u{300}' => "M-1.2,-3.2 L0.8,-2"
  '\u{301}' => "M-0.8,-2 L1.2,-3.2"
  '\u{302}' => "M-1.8,-1.9 L0,-3.2 L1.8,-1.9"
  '\u{303}' => "M-2.2,-2 Q-1.1,-3.6,0,-2.5 Q1.1,-1.4,2.2,-3"
  '\u{304}' => "M-1.9,-2.3 L1.9,-2.3"
  '\u{306}' => "M-1.8,-3.2 Q0,-0.8,1.8,-3.2"
  '\u{307}' => "M-0.2,-2.5 L0.2,-2.5 L0,-2.1 L-0.2,-2.5"
  '\u{308}' => "M-1.8,-2.5 L-1.4,-2.5 L-1.6,-2.1 L-1.8,-2.5 M1.4,-2.5 L1.8,-2.5 L1.6,-2.1 L1.4,-2.5"
  '\u{30a}' => "M0,-0.8 Q-2.4,-2,0,-3.2 Q2.4,-2,0,-0.8"
  '\u{30c}' => "M-1.8,-3.2 L0,-1.9 L1.8,-3.2"
  '\u{327}' => "M0.3,10 Q2,12.2,-0.8,12.4"
  '\u{328}' => "M2.6,10 Q0.6,12.2,3.2,12.4"
  else      => none
}
