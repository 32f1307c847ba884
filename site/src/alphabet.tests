test "letters are written side by side, with a gap between them" {
  written = write("LT")
  expect written.width.is_near(5.4 + 3.3 + 7.0, 0.001)
  expect written.strokes.size == 3
  expect written.strokes[0] == [Vector(0.0, 0.0), Vector(0.0, 10.0), Vector(5.4, 10.0)]
  expect written.strokes[1][0].x.is_near(5.4 + 3.3, 0.001)
}

test "every capital and digit has a shape of its own" {
  shapes = "ABCDEFGHIJKLMNOPQRSTUVWXYZ0123456789".bytes.map(byte => write("{Char(byte)}").strokes)
  for shape in shapes {
    expect not shape.is_empty()
    expect shapes.count(other => other == shape) == 1
  }
}

test "whatever can be written keeps clear of its neighbors" {
  for code in 0..0x2100 {
    written = write("{Char(code)}")
    for place in written.strokes.flatten() {
      expect -0.7 <= place.x <= written.width + 1.7
      expect -3.3 <= place.y <= 12.5
    }
  }
}

test "an accent is added to its letter" {
  expect write("É").strokes.size == write("E").strokes.size + 1
  expect can_write('Ñ') and not can_write('你') and not can_write('\u{301}')
}

test "in whatever can be written, each accent has a height to itself" {
  for code in 0..0xd800 {
    parts = unicode.nfd("{Char(code)}").chars.list()
    if parts.size == 1 or not can_write(Char(code)) { continue }

    // The strokes come in the order of the parts.
    var strokes = write("{Char(code)}").strokes, taken = List<(F64, F64)>()
    for part in parts {
      count = strokes_of(outline(part) else accent(part) else panic("no shape")).size
      heights = strokes[..count].flatten().map(place => place.y).sorted()
      (top, bottom) = (heights[0], heights[heights.size - 1])
      expect taken.all(((other_top, other_bottom)) => bottom <= other_top or top >= other_bottom)
      taken.push((top, bottom))
      strokes.remove_range(0, count)
    }
  }
}
