import test_tabs { BrowserTab, css, wait }
import ./fixtures { is_in_basket }
import ./helpers { advice, grains, open_page, poster_label, summary_on, tap_times }

with test_tabs

// Eight taps at once, a pause, and the last tap.
fn finish(tab: BrowserTab, pause: Duration) {
  tap_times(tab, 1)
  wait(1s)
  tap_times(tab, 7)
  wait(pause)
  tap_times(tab, 1)
  wait(3400ms)
}

test "the loop keeps the pause before the last tap, and comes round again" {
  set_time_limit(2m)
  tab = open_page()
  expect tab.is_disabled("Play the loop")
  finish(tab, 6s)
  expect summary_on(tab) == "A loop of 16.0 s, with a pause of 6.0 s before the last tap."

  // The grains gather for 1.6 s and hold for 2.2 s, so the last tap is due at 10.8 s.
  tab.click("Play the loop")
  for _ in 0..2 {
    wait(3s)
    expect poster_label(tab).ends_with("NO TROUBLE AT ALL")
    wait(7400ms)
    expect grains(tab, "crumbs").count(is_in_basket) == 170
    wait(3800ms)
    expect poster_label(tab).ends_with("THIS TOOK THREE DAYS")
    wait(1800ms)
  }
}

test "a paused loop holds still, and doesn't hold up the next poster" {
  tab = open_page()
  finish(tab, 1s)
  tab.click("Play the loop")
  wait(600ms)
  tab.click("Pause the loop")
  held = grains(tab, "crumbs")
  wait(2s)
  expect grains(tab, "crumbs") == held

  tab.click("Pound again")
  wait(2s)
  expect poster_label(tab).ends_with("NO TROUBLE AT ALL") and tab.is_disabled("Play the loop")
}

test "time spent in another tab isn't part of the pause" {
  tab = open_page()
  tap_times(tab, 8)
  wait(1s)
  tab.hide()
  wait(10m)
  tab.show()
  wait(1s)
  tap_times(tab, 1)
  wait(1s)
  expect summary_on(tab).contains("a pause of 2.")
}

test "the page can do the shaking, and the timeline shows each tap" {
  tab = open_page()
  tab.click("Shake it for me")
  wait(7s)
  expect advice(tab) == "One tap left. Make them wait for it."
  wait(6s)
  expect poster_label(tab).ends_with("THIS TOOK THREE DAYS")
  expect summary_on(tab) == "A loop of 17.2 s, with a pause of 3.3 s before the last tap."

  // The line is ten seconds long, so a tick is 1.6 units.
  strokes = ["0.0", "25.6", "147.2", "163.2", "179.2", "195.2", "328.0"].map(x => "M{x} -11v22")
  expect tab.attribute(css(".timeline .taps"), "d") == strokes.join("")
  expect tab.attribute(css(".timeline circle"), "cx") == "328.0"
  wave = tab.attribute(css(".timeline .rocking"), "d") else ""
  expect wave.starts_with("M0 0H51.2L52.8 9.0H60.8L62.4 -9.0")
}

test "mending a word doesn't lose the timing" {
  set_time_limit(2m)
  tab = open_page()
  expect not tab.is_visible("Use my last timing")
  finish(tab, 2s)
  before = summary_on(tab)
  tab.type("What you mean", "Ages")
  tab.click("Use my last timing")
  wait(9s)
  expect poster_label(tab).ends_with("AGES") and summary_on(tab) == before
}

test "a swing that's still going doesn't take over from the page's shaking" {
  tab = open_page()
  tab.click("Rock")
  wait(300ms)
  tab.click("Shake it for me")
  wait(14s)
  expect poster_label(tab).ends_with("THIS TOOK THREE DAYS")
}

test "the pause before a part's tap is counted from the shake before it, of any kind" {
  set_time_limit(2m)
  tab = open_page()
  tab.type("What you mean", "[a] [b]")
  tap_times(tab, 8)
  wait(1s)
  tap_times(tab, 1)
  wait(1s)

  // The key leans the basket, and lets it go 0.22 s later.
  tab.press("left")
  wait(3s)
  tap_times(tab, 1)
  wait(400ms)
  expect summary_on(tab)
    == "A loop of 14.0 s, with pauses of 1.0 s and 2.8 s before the last two taps."
}
