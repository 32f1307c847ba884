// What a basket has to show in the pause before a part's tap. waiting.tests holds a sifting to
// this, and beats.tests the page.
import test_tabs { BrowserTab, css, wait }
import unicode
import ./basket
import ./fixtures { is_in_basket, without_brackets }
import ./frame { Frame, flour_count }
import ./helpers { grains_as_drawn, tap_times }
import ./joke { Joke }
import ./passage { Passage }
import ./point { Point }

// Each pair's letters, found without the page's own reading of brackets.
pub fn parts_in(joke: Joke) -> List<Passage> {
  (plain, ending) = (without_brackets(joke.meant), joke.ending().flour)
  var parts = List<Passage>()
  for at, byte in joke.meant.bytes {
    if byte != '[' { continue }
    lead = unicode.upper(without_brackets(joke.meant[..at]))
    parts.push(Passage(plain, lead, ending, own: unicode.upper(joke.meant[at + 1..].cut(']').0)))
  }

  parts
}

// The specks of all the letters that aren't waiting.
pub fn flour_outside(waiting: [Passage], flour: [Point]) -> List<Point> {
  held = Set.of(waiting.flat_map(part => part.specks))
  List.filled_by(flour_count, i => Int(i)).filter(i => not held.has(i)).map(i => flour[i])
}

// The waiting parts are a haze under crumbs, and all the other letters are whole and untouched.
pub fn expect_pause(shown: Frame, ending: Frame, waiting: [Passage]) {
  caught = flour_outside(waiting, shown.flour)
  expect caught == flour_outside(waiting, ending.flour)
  expect waiting.all(part => part.is_hidden_in(shown.flour))

  // A crumb is drawn up to 12 across or down from its place.
  crumbs = shown.crumbs.filter(is_in_basket)
  expect crumbs.size == 170 * waiting.size
  expect not crumbs.any(crumb => caught.any(speck => speck.is_near(crumb, 12)))
  for part in waiting {
    reach = part.height.to_int_clamped()
    expect crumbs.count(crumb => part.places.any(place => place.is_near(crumb, reach))) >= 170
  }
}

// Makes eight taps on the page, and three seconds later the last. Returns the grains as they were
// drawn in that pause, and in the ending.
pub fn pause_and_ending(tab: BrowserTab) -> (Frame, Frame) {
  tap_times(tab, 8)
  wait(3s)
  expect tab.texts(css(".last-tap")) == ["One tap left"]
  pause = level_frame(tab)

  // The next frame, at which the tap lands, is up to 0.2 s away.
  tap_times(tab, 1)
  wait(3200ms)
  (pause, level_frame(tab))
}

fn level_frame(tab: BrowserTab) -> Frame {
  Frame {
    basket: basket.rest,
    crumbs: grains_as_drawn(tab, "crumbs"),
    flour: grains_as_drawn(tab, "flour"),
  }
}
