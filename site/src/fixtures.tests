// Small things that many tests use. Those that need a page are in helpers.tests.
import ./basket
import ./joke { Joke }
import ./point { Point }
import ./samples
import ./sifting { Sifting }

// This is written out, so that a test of the page's first words doesn't take them from the page.
pub const first_sample = Joke { said: "No trouble at all", meant: "This took three days" }

// The index of any sample.
pub type Sample = Int where 0 <= it < samples.jokes.size

pub type Letter = u8 where 'A' <= it <= 'Z'

pub fn text_of(letters: [Letter]) -> Text { letters.map(letter => "{Char(letter)}").join("") }

// The tests read brackets for themselves, and don't ask message.stet.
pub fn without_brackets(meant: Str) -> Text { meant.replace("[", "").replace("]", "") }

pub fn in_order(points: [Point]) -> List<Point> { points.sorted_by(point => (point.x, point.y)) }

pub fn is_in_basket(crumb: Point) -> Bool { crumb.y <= basket.lowest }

pub fn run_for(edit sifting: Sifting, ticks: Int) {
  for _ in 0..ticks { sifting.advance() }
}
