// A finger on the poster either scrolls the page or shakes the basket, and never does both.
import math { tau }
import random
import test_tabs { BrowserTab, css, open_blank_tab, wait }
import ./helpers { score, summary_on }
import ./vector { Vector }

with test_tabs

const slate = css(".poster")
const invitation = "Tap the basket, or drag it from side to side."

fn open_on_phone() -> BrowserTab {
  tab = open_blank_tab()
  tab.add_touch_screen()
  tab.resize(390, 700)
  tab.visit("/")
  tab.set_frame_rate(5)
  tab
}

fn poster_top(tab: BrowserTab) -> F64 { tab.bounding_box(slate).y }

// Puts a finger on the poster, takes it through these places from there, and lifts it. Returns
// whether the page scrolled.
fn swipe(tab: BrowserTab, from: Vector, path: [Vector]) -> Bool {
  tab.finger_down(slate, from.x, from.y)
  top = poster_top(tab)
  for step in path {
    tab.finger_move(slate, from.x + step.x, from.y + step.y + top - poster_top(tab))
  }

  tab.finger_up()
  poster_top(tab) != top
}

test "a slanted swipe only scrolls, and adds no dead time to the take" {
  set_time_limit(2m)
  tab = open_on_phone()
  expect swipe(tab, Vector(150.0, 220.0), [Vector(each(80.0, -80.0, 120.0), -200.0)])
  expect tab.is_visible(invitation)
  wait(20s)
  for _ in 0..9 {
    tab.tap(slate)
    wait(400ms)
  }

  expect summary_on(tab) == "A loop of 12.2 s, with a pause of 0.4 s before the last tap."
}

test "a slanted swipe doesn't stop a ready-made timing" {
  set_time_limit(2m)
  tab = open_on_phone()
  tab.scroll_by(css("main"), 0.0, 2000.0)
  tab.tap("Shake it for me")
  wait(1500ms)
  expect swipe(tab, Vector(150.0, 300.0), [Vector(80.0, 200.0)])
  wait(10s)
  expect summary_on(tab) == "A loop of 17.2 s, with a pause of 3.3 s before the last tap."
}

test "a swipe that's mostly sideways rocks the basket, and doesn't scroll" {
  tab = open_on_phone()
  expect not swipe(tab, Vector(80.0, 220.0), [Vector(200.0, -40.0)])
  expect not tab.is_visible(invitation)
}

// Each way round, a first leg of a few pixels or of many, and then a long one in any direction.
test "however a swipe bends, it scrolls or it shakes, as it set off, and never both" {
  set_time_limit(3m)
  (tab, reach) = (open_on_phone(), each(5.0, 10.0, 14.0, 40.0))
  var rng = random.new(1)
  for turn in 0..16 {
    first = Vector.heading((F64(turn) + 0.5) * tau / 16.0) * reach
    second = first + Vector.heading(rng.float() * tau) * 120.0

    // Any shake would change the score of a timing that's about to play.
    tab.click("Shake it for me")
    tab.scroll_by(css("main"), 0.0, poster_top(tab) - 150.0)
    before = score(tab, "taps")
    has_scrolled = swipe(tab, Vector(180.0, 180.0), [first, second])
    has_shaken = score(tab, "taps") != before

    expect not (has_scrolled and has_shaken)
    if first.x.abs() > max(first.y.abs(), 6.0) { expect has_shaken }
    if first.y.abs() > first.x.abs() and reach > 15.0 { expect has_scrolled }
  }
}
