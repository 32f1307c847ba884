// Reads a message from nothing but the places of its specks or pixels. It has letters of its own,
// and shares no code with the lettering that it checks.
import ./point { Point }

// A capital is 7 rows tall.
const font = """
  A      B      C      D      E      F      G      H      I    J     K      L     M
  ..#..  ####.  .###.  ####.  #####  #####  .###.  #...#  ###  ...#  #...#  #...  #.....#
  ..#..  #...#  #...#  #...#  #....  #....  #...#  #...#  .#.  ...#  #..#.  #...  ##...##
  .#.#.  #...#  #....  #...#  #....  #....  #....  #...#  .#.  ...#  #.#..  #...  ##...##
  .#.#.  ####.  #....  #...#  ####.  ####.  #..##  #####  .#.  ...#  ##...  #...  #.#.#.#
  .###.  #...#  #....  #...#  #....  #....  #...#  #...#  .#.  ...#  #.#..  #...  #..#..#
  #...#  #...#  #...#  #...#  #....  #....  #...#  #...#  .#.  #..#  #..#.  #...  #.....#
  #...#  ####.  .###.  ####.  #####  #....  .###.  #...#  ###  .##.  #...#  ####  #.....#

  N      O       P      Q      R      S      T      U      V      W        X      Y      Z
  #...#  .####.  ####.  .###.  ####.  .###.  #####  #...#  #...#  #.....#  #...#  #...#  #####
  ##..#  #....#  #...#  #...#  #...#  #...#  ..#..  #...#  #...#  #..#..#  .#.#.  .#.#.  ...#.
  ##..#  #....#  #...#  #...#  #...#  #....  ..#..  #...#  .#.#.  #..#..#  .#.#.  .#.#.  ...#.
  #.#.#  #....#  ####.  #...#  ####.  .###.  ..#..  #...#  .#.#.  #.#.#.#  ..#..  ..#..  ..#..
  #..##  #....#  #....  #.#.#  #.#..  ....#  ..#..  #...#  .#.#.  .##.##.  .#.#.  ..#..  .#...
  #..##  #....#  #....  #..##  #..#.  #...#  ..#..  #...#  ..#..  .##.##.  .#.#.  ..#..  .#...
  #...#  .####.  #....  .####  #...#  .###.  ..#..  .###.  ..#..  .#...#.  #...#  ..#..  #####

  0     1    2      3      4      5      6      7      8      9      .  ,  '  !  ?     -
  .##.  .##  .###.  .###.  ...#.  #####  ..##.  #####  .###.  .###.  .  .  #  #  .##.  ...
  #..#  #.#  #...#  #...#  ..##.  #....  .#...  ....#  #...#  #...#  .  .  #  #  #..#  ...
  #..#  ..#  ....#  ....#  .#.#.  ####.  #....  ...#.  #...#  #...#  .  .  #  #  ...#  ...
  #..#  ..#  ...#.  ..##.  .#.#.  #...#  ####.  ...#.  .###.  .####  .  .  .  #  ..#.  ###
  #..#  ..#  ..#..  ....#  #####  ....#  #...#  ..#..  #...#  ....#  .  .  .  #  .#..  ...
  #..#  ..#  .#...  #...#  ...#.  ....#  #...#  ..#..  #...#  ...#.  .  .  .  .  ....  ...
  .##.  ..#  #####  .###.  ...#.  ####.  .###.  .#...  .###.  .##..  #  #  .  #  .#..  ...
  ....  ...  .....  .....  .....  .....  .....  .....  .....  .....  .  #  .  .  ....  ...
  """

// The note by the heap is in small letters. Each of these is stretched to fill its 7 rows.
const note_font = """
  a      d     g     i  n      o      p     u      ↙
  .####  ...#  .###  #  ####.  .###.  ###.  #...#  ..........#
  #...#  ...#  #..#  .  ##..#  #...#  #..#  #...#  .........#.
  #...#  .###  #..#  #  #...#  #...#  #..#  #...#  ........#..
  #...#  #..#  #..#  #  #...#  #...#  #..#  #...#  ..#...##...
  #...#  #..#  .###  #  #...#  #...#  ###.  #...#  .#.###.....
  #..##  #..#  ...#  #  #...#  #...#  #...  #..##  ###........
  .####  .###  ###.  #  #...#  .###.  #...  .####  ..#........
  """

// Lines are further apart than this, and the thinning specks at the tip of a large Q are closer.
const line_gap = 15

// A place in a letter, in the font's columns and rows.
data Dot { x: F64, y: F64 }
data Glyph { name: Text, width: F64, dots: List<Dot> }

// The message, with a space between its lines. What's like no letter is read as "~".
pub fn read_letters(ink: [Point]) -> Text { read_lines(ink).join(" ") }

// The same, a line at a time from the top.
pub fn read_lines(ink: [Point]) -> List<Text> {
  known = glyphs_in(font)
  pieces(ink, line_gap, point => point.y).map(line => read_line(line, known))
}

// One line of the note, without its spaces. Chalk skips, so a gap of one pixel doesn't end a
// letter.
pub fn read_note(ink: [Point]) -> Text {
  known = glyphs_in(note_font)
  pieces(ink, 6, point => point.x)
    .map(letter => read_letter(letter, box_of(letter), known))
    .join("")
}

// The edges of the marks that are drawn at these places.
pub fn thickened(places: [Point], by: Int) -> List<Point> {
  edges = [(-by, 0), (by, 0), (0, -by), (0, by)]
  places.flat_map(place => edges.map(((x, y)) => Point { x: place.x + x, y: place.y + y }))
}

fn read_line(ink: [Point], known: [Glyph]) -> Text {
  line = box_of(ink)
  letters = pieces(ink, line.height / 9, point => point.x)
  boxes = letters.map(letter => box_of(letter))

  // The shortest of the tall letters has no tail or stem that sticks out.
  tall = boxes.filter(box => 2 * box.height > line.height)
  plainest = tall.min_by(box => box.height) else line

  var text = ""
  for i, box in boxes {
    if i > 0 and box.left - (boxes[i - 1].left + boxes[i - 1].width) > plainest.height / 2 {
      text.add(" ")
    }

    text.add(read_letter(letters[i], plainest, known))
  }

  text
}

// A stroke has some thickness, so the ink reaches half a row further than the font's dots do.
fn read_letter(ink: [Point], capital: Bounds, known: [Glyph]) -> Text {
  (box, row) = (box_of(ink), F64(capital.height) / 6.5)
  var best = "~", least = 0.65
  for glyph in known {
    column = F64(max(box.width, 1)) / (glyph.width + 0.5)
    dots = ink.map(it => Dot {
      x: F64(it.x - box.left) / column - 0.25,
      y: F64(it.y - capital.top) / row - 0.25,
    })

    // Stray ink counts against a letter, as do a missing stroke and the wrong width.
    too_wide = F64(box.width) / row - (glyph.width + 0.5)
    unlikeness =
      straying(dots, glyph.dots) + straying(glyph.dots, dots) + 0.05 * too_wide * too_wide
    if unlikeness < least { (best, least) = (glyph.name, unlikeness) }
  }

  best
}

// Cuts the ink wherever there's more than this gap in it.
fn pieces(ink: [Point], gap: Int, along: fn(Point) -> Int) -> List<List<Point>> {
  var found = List<List<Point>>(), reached = Int.min_value()
  for point in ink.sorted_by(it => along(it)) {
    if along(point) > reached + gap { found.push([]) }
    found[found.size - 1].push(point)
    reached = along(point)
  }

  found
}

data Bounds { left: Int, top: Int, width: Int, height: Int }

fn box_of(ink: [Point]) -> Bounds {
  (xs, ys) = (ink.map(point => point.x).sorted(), ink.map(point => point.y).sorted())
  Bounds {
    left: xs[0],
    top: ys[0],
    width: xs[xs.size - 1] - xs[0],
    height: ys[ys.size - 1] - ys[0],
  }
}

// How far the dots are from the nearest of the others. The furthest count for much the most, since
// a tail is all that tells a Q from an O.
fn straying(dots: [Dot], others: [Dot]) -> F64 {
  var total = 0.0
  for dot in dots {
    var nearest = F64.infinity()
    for other in others {
      (x, y) = (dot.x - other.x, dot.y - other.y)
      nearest = min(nearest, x * x + y * y)
    }

    total += nearest * nearest
  }

  (total / F64(dots.size)).sqrt()
}

// Each strip has a line of names, and under it a line for each row.
fn glyphs_in(strips: Str) -> List<Glyph> {
  var glyphs = List<Glyph>()
  for strip in strips.split_text("\n\n") {
    lines = strip.lines().map(line => line.words().list())
    for column, name in lines[0] {
      var dots = List<Dot>()
      for y, line in lines[1..] {
        for x, cell in line[column].bytes {
          if cell == '#' { dots.push(Dot { x: F64(x), y: F64(y) }) }
        }
      }

      glyphs.push(Glyph { name, width: F64(lines[1][column].size - 1), dots })
    }
  }

  glyphs
}
