// These follow each grain from one frame to the next, as the page draws it.
import test_tabs { BrowserTab, wait }
import ./fixtures { in_order }
import ./helpers { grains, grains_as_drawn, open_finished_page, open_page, tap_times }
import ./point { Point }
import ./reel { Reel }
import ./samples
import ./shake

with test_tabs

fn all_grains(tab: BrowserTab) -> List<Point> {
  grains_as_drawn(tab, "crumbs") + grains_as_drawn(tab, "flour")
}

// The frame that's already due comes at the old rate, so this waits for it.
fn speed_up(tab: BrowserTab) {
  tab.set_frame_rate(50)
  wait(200ms)
}

// Presses a button, and watches the frames that follow. Each lasts half a tick, in which a grain
// may cross a fortieth of the poster.
fn follow(tab: BrowserTab, button: Str, time: Duration) {
  var before = all_grains(tab)
  tab.click(button)
  for frame in 1..=time.ms() / 20 {
    wait(20ms)
    after = all_grains(tab)
    expect after.size == 8400
    var furthest = 0
    for i, grain in after {
      furthest = max(furthest, max((grain.x - before[i].x).abs(), (grain.y - before[i].y).abs()))
    }

    expect furthest <= 50
    before = after
  }
}

test "no grain jumps when a take begins while the meal is coming back" {
  set_time_limit(3m)
  tab = open_finished_page()
  speed_up(tab)
  (delay, button) = each((400ms, "Rock"), (420ms, "Tap"))
  follow(tab, "Pound again", delay)
  follow(tab, button, 300ms)
}

test "no grain jumps as the meal arrives" {
  set_time_limit(3m)
  tab = open_finished_page()
  speed_up(tab)
  follow(tab, "Try another joke", 2s)
  expect grains(tab, "crumbs") == in_order(samples.jokes[1].opening().crumbs)
}

test "no grain jumps when a paused loop goes on" {
  set_time_limit(3m)
  tab = open_finished_page()
  speed_up(tab)
  follow(tab, "Play the loop", each(400ms, 420ms))
  follow(tab, "Pause the loop", 100ms)
  follow(tab, "Play the loop", 200ms)
}

test "no grain jumps on its way to the ending" {
  set_time_limit(3m)
  tab = open_page()
  speed_up(tab)
  for _ in 0..8 { follow(tab, "Tap", 60ms) }
  follow(tab, "Tap", 3200ms)
  expect grains(tab, "flour") == in_order(samples.jokes[0].ending().flour)
}

test "the page keeps up with the reel, tick for tick" {
  set_time_limit(2m)
  tab = open_page()
  tab.set_frame_rate(25)
  var reel = Reel(samples.jokes[0])
  reel.record(shake.rim_tap(0))
  tab.click("Tap")
  for _ in 0..30 {
    wait(40ms)
    reel.advance()
    expect grains(tab, "crumbs") == in_order(reel.sifting.frame.crumbs)
    expect grains(tab, "flour") == in_order(reel.sifting.frame.flour)
  }
}
