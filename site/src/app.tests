import test_tabs { css, wait }
import ./fixtures { first_sample, in_order }
import ./helpers { advice, grains, open_page, poster_label, tap_times }
import ./letter_reader { read_letters }

with test_tabs

test "the first screen draws every grain of the opening, and stays that way" {
  tab = open_page()
  wait(1m)
  expect grains(tab, "crumbs") == in_order(first_sample.opening().crumbs)
  expect grains(tab, "flour") == in_order(first_sample.opening().flour)
  expect poster_label(tab) == "A basket of coarse acorn meal, which reads: NO TROUBLE AT ALL"
  expect tab.has_text(css("footer"), "skilled, living work of Native Californian peoples")
}

test "the page's slate has its seven soft wipe marks" {
  expect open_page().count(css(".slate [stroke-opacity='0.014']")) == 7
}

test "nine taps leave the truth in the basket, and the crumbs in a labeled heap" {
  tab = open_page()
  expect tab.attribute(css(".notes path:first-child"), "d") == ""
  tap_times(tab, 7)
  wait(1s)
  expect advice(tab) == "Keep going. The last word waits for the last tap."
  tap_times(tab, 1)
  wait(10s)
  expect advice(tab) == "One tap left. Make them wait for it."
  expect tab.is_visible(css(".last-tap")) and not poster_label(tab).contains("DAYS")

  tap_times(tab, 1)
  wait(4s)
  expect poster_label(tab) == "The flour that stays in the basket reads: THIS TOOK THREE DAYS"
  expect grains(tab, "flour") == in_order(first_sample.ending().flour)
  expect grains(tab, "crumbs") == in_order(first_sample.ending().crumbs)
  expect read_letters(grains(tab, "flour")) == "THIS TOOK THREE DAYS"
  expect tab.is_disabled("Tap") and not tab.is_visible(css(".last-tap"))

  // The arrow has 2 strokes, and "pound again" has 19.
  note = tab.attribute(css(".notes path:first-child"), "d") else ""
  expect note.bytes.count(byte => byte == 'M') == 21
}

test "pounding again brings every grain back, and none fades on the way" {
  tab = open_page()
  tap_times(tab, each(3, 9))
  wait(2s)
  tab.click("Pound again")
  for _ in 0..10 {
    wait(200ms)
    expect grains(tab, "crumbs").size == 1200 and grains(tab, "flour").size == 7200
    expect tab.count(css(".crumbs [stroke-opacity='1'], .flour [stroke-opacity='1']")) == 12
  }

  expect grains(tab, "crumbs") == in_order(first_sample.opening().crumbs)
  expect grains(tab, "flour") == in_order(first_sample.opening().flour)
}

test "the poster is square, and fits a phone or a laptop" {
  tab = open_page()
  for (width, height) in [(320, 640), (920, 640), (1440, 700)] {
    tab.resize(width, height)
    box = tab.bounding_box(css(".poster"))
    expect box.width.is_near(box.height, 1.0) and 260.0 < box.height < F64(height)
    expect not tab.overflows_horizontally(css("html"))
  }
}

test "clicking and typing at random breaks nothing" {
  set_time_limit(5m)
  open_page().run_random_steps(40)
}
