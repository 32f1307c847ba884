// Helpers for the page tests.
import test_tabs { BrowserTab, css, open_tab, wait }
import ./fixtures { in_order }
import ./joke { Joke }
import ./point { Point }

// Every grain that's drawn in a group, which is "crumbs" or "flour", from left to right.
pub fn grains(tab: BrowserTab, group: Str) -> List<Point> { in_order(grains_as_drawn(tab, group)) }

// The same in the order that they're drawn, so that one can be followed from frame to frame.
pub fn grains_as_drawn(tab: BrowserTab, group: Str) -> List<Point> {
  var found = List<Point>()
  for layer in 1..=tab.count(css(".{group} path")) {
    path = tab.attribute(css(".{group} path:nth-child({layer})"), "d") else panic("no path")
    for grain in path.split('M') {
      (x, some(y)) = grain.cut('h').0.cut('l').0.cut(' ') else continue
      found.push(Point { x: x.to_int() else panic("no x"), y: y.to_int() else panic("no y") })
    }
  }

  found
}

// The page, at a frame rate that's quick to test.
pub fn open_page() -> BrowserTab {
  tab = open_tab("/")
  tab.set_frame_rate(5)
  tab
}

// The page, once these words have been typed and have formed.
pub fn open_with(said: Str, meant: Str) -> BrowserTab {
  tab = open_page()
  tab.type("What you would say", said)
  tab.type("What you mean", meant)
  wait(1s)
  tab
}

pub fn fields(tab: BrowserTab) -> Joke {
  Joke { said: tab.value(css("label:first-of-type input")), meant: tab.value("What you mean") }
}

pub fn poster_label(tab: BrowserTab) -> Text { tab.name_of(css(".poster")) }

pub fn advice(tab: BrowserTab) -> Text { tab.texts(css(".advice")).join("") }

pub fn summary_on(tab: BrowserTab) -> Text { tab.texts(css(".summary")).join("") }

// This is the selector by which style.css turns a field into dots.
pub fn shows_dots(tab: BrowserTab) -> Bool { tab.count(css(".covered input:not(:focus)")) == 1 }

// What the timeline draws for the "taps" or the "rocking".
pub fn score(tab: BrowserTab, part: Str) -> Text {
  tab.attribute(css(".timeline .{part}"), "d") else panic("no path")
}

pub fn tap_times(tab: BrowserTab, count: Int) {
  for _ in 0..count { tab.click("Tap") }
}

// The page, with a poster that has been sifted to its end.
pub fn open_finished_page() -> BrowserTab {
  tab = open_page()
  tap_times(tab, 9)
  wait(4s)
  tab
}

pub const the_take = "A loop of 14.2 s, with a pause of 2.4 s before the last tap."

// Eight taps 0.4 s apart, and the last tap 2.4 s after the eighth.
pub fn do_the_take(tap: fn()) {
  for _ in 0..8 {
    tap()
    wait(400ms)
  }

  wait(2s)
  tap()
  wait(400ms)
}

pub const the_two_beats =
  "A loop of 16.2 s, with pauses of 2.4 s and 2.0 s before the last two taps."

// The page, on the sample that has two parts.
pub fn open_two_part_sample() -> BrowserTab {
  tab = open_page()
  for _ in 0..8 { tab.click("Try another joke") }
  wait(1s)
  tab
}

// The same take, and one more tap 2.0 s later.
pub fn do_two_beats(tab: BrowserTab) {
  do_the_take(() => tab.click("Tap"))
  wait(1600ms)
  tab.click("Tap")
  wait(400ms)
}
