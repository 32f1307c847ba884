// Tells letters from a haze. The letter reader gives up long before a person would, so it can't
// show that a word is hidden. This looks for strokes of any shape, wherever they've been moved to.
import ./basket
import ./letter_reader { read_letters }
import ./point { Point, poster_size }
import ./vector { Vector }

// Whether nothing within a letter's height of these places is sharp enough to be part of a letter.
pub fn is_haze(grains: [Point], about: [Point], letter_height: F64) -> Bool {
  sharpness(grains, about, letter_height) < 1.3
}

// In a haze, grains are as thick right beside each other as a little further off, which gives 1.
// This is the figure for the sharpest part, of about a letter's size.
fn sharpness(grains: [Point], about: [Point], letter_height: F64) -> F64 {
  // Grains that stray as far as the rim line up along it.
  inside = grains.filter(grain => basket.outness(Vector.at(grain)) < 0.96)
  side = letter_height / 15.0
  var all = Tally(side), close = Tally(side), further = Tally(side)
  for grain in inside { all.add(grain, 1) }
  all.total_up()
  for grain in inside {
    close.add(grain, all.around(grain, 1) - 1)
    further.add(grain, all.around(grain, 5) - all.around(grain, 1))
  }

  close.total_up()
  further.total_up()

  // The two have 9 and 112 squares. What's added keeps a few grains from meeting by chance.
  about
      .map(place => {
        (F64(close.around(place, 15)) / 9.0 + 20.0)
          / (F64(further.around(place, 15)) / 112.0 + 20.0)
      })
      .max()
    else panic("no places")
}

// What can be read in flour that's partly a haze. A speck counts if the flour round it is at least
// half as thick as it usually is in the ending.
pub fn read_through_haze(flour: [Point], ending: [Point], letter_height: F64) -> Text {
  usual = crowds(ending, letter_height).sorted()[ending.size / 2]
  var ink = flour.list()

  // The second and third times take out what was thick only by chance.
  for _ in 0..3 {
    crowd = crowds(ink, letter_height)
    ink = List.filled_by(ink.size, i => Int(i)).filter(i => 2 * crowd[i] >= usual).map(i => ink[i])
  }

  if ink.is_empty() { "" } else { read_letters(ink) }
}

fn crowds(specks: [Point], letter_height: F64) -> List<Int> {
  var tally = Tally(letter_height / 20.0)
  for speck in specks { tally.add(speck, 1) }
  tally.total_up()
  specks.map(speck => tally.around(speck, 1))
}

// A count for each square of a grid, which covers the poster and a margin.
data Tally { side: F64, across: Int, counts: List<Int> }

const margin = 16

fn Tally.new(side: F64) -> Tally {
  across = (F64(poster_size) / side).to_int_clamped() + 2 * margin + 1
  Tally { side, across, counts: List.filled(across * across, 0) }
}

fn Tally.square_of(self, place: Point) -> Int {
  (column, row) = ((F64(place.x) / @side).to_int_clamped(), (F64(place.y) / @side).to_int_clamped())
  (row + margin) * @across + column + margin
}

fn Tally.add(edit self, place: Point, count: Int) { @counts[@square_of(place)] += count }

// Gives each square the total of those above it and to its left, for `around`.
fn Tally.total_up(edit self) {
  for row in 1..@across {
    var in_row = 0
    for square in row * @across..(row + 1) * @across {
      in_row += @counts[square]
      @counts[square] = in_row + @counts[square - @across]
    }
  }
}

// The total of the squares that are within so many of this place's.
fn Tally.around(self, place: Point, reach: Int) -> Int {
  (last, size) = (@square_of(place) + reach * (@across + 1), 2 * reach + 1)
  above = last - size * @across
  @counts[last] - @counts[last - size] - @counts[above] + @counts[above - size]
}
