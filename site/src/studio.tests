import test_tabs { BrowserTab, css, wait }
import ./fixtures { in_order, is_in_basket }
import ./helpers {
  do_the_take, grains, open_finished_page, open_page, poster_label, score, shows_dots, summary_on,
  tap_times, the_take,
}
import ./samples

with test_tabs

test "a take that's begun just after pounding again keeps its timing" {
  set_time_limit(3m)
  tab = open_finished_page()
  means = each("button", "key", "pointer")
  tab.click("Pound again")
  wait(200ms)
  do_the_take(() => match means {
    "button" => tab.click("Tap")
    "key" => tab.press("t")
    else => tab.click(css(".poster"))
  })

  expect summary_on(tab) == the_take
  expect Set.of(score(tab, "taps")[1..].split('M').list()).size == 9
}

test "a take that's begun just after the words change keeps its timing" {
  set_time_limit(2m)
  tab = open_page()
  each(tab.click("Try another joke"), tab.type("What you mean", "Your train is at six"))
  wait(200ms)
  do_the_take(() => tab.click("Tap"))
  expect summary_on(tab) == the_take
  wait(3s)
  expect poster_label(tab).ends_with("YOUR TRAIN IS AT SIX")
}

test "even the last tap counts before the meal is back" {
  tab = open_page()
  tap_times(tab, 2)
  tab.click("Try another joke")
  tap_times(tab, 9)
  wait(400ms)
  expect tab.count(css(".covered input")) == 0
  wait(3s)
  expect grains(tab, "flour") == in_order(samples.jokes[1].ending().flour)
}

test "rocking just after pounding again swings the basket at once, and sends crumbs over the rim" {
  set_time_limit(2m)
  tab = open_finished_page()
  level = tab.attribute(css(".basket"), "style")
  tab.click("Pound again")
  wait(400ms)
  tab.click("Rock")
  wait(400ms)
  expect tab.attribute(css(".basket"), "style") != level
  wait(4600ms)

  // Four swings and the letting go each have a moment of their own.
  expect Set.of(score(tab, "rocking").split('H').list()[1..].map(it => it.cut('L').0)).size == 5
  expect 40 <= grains(tab, "crumbs").count(crumb => not is_in_basket(crumb)) <= 60
}

test "a ready-made timing waits for the first message to form" {
  set_time_limit(2m)
  tab = open_finished_page()
  (buttons, summary) = each(
    (["Shake it for me"].list(), "A loop of 17.2 s, with a pause of 3.3 s before the last tap."),
    (
      ["Pound again", "Use my last timing"].list(),
      "A loop of 9.0 s, with a pause of 0.0 s before the last tap.",
    ),
  )
  tab.set_frame_rate(25)
  for button in buttons { tab.click(button) }
  while poster_label(tab) == "The meal gathers in the basket." { wait(40ms) }
  expect poster_label(tab).ends_with("NO TROUBLE AT ALL")

  tab.set_frame_rate(5)
  wait(9s)
  expect summary_on(tab) == summary
}

test "the same rocking is recorded on the same ticks, wherever in a tick it begins" {
  set_time_limit(3m)
  tab = open_page()
  tab.set_frame_rate(50)
  tab.click("Rock")
  wait(1s)
  on_a_fresh_page = score(tab, "rocking")

  button = each("Pound again", "Shake it for me")
  for delay in [100ms, 120ms] {
    tab.click(button)
    wait(delay)
    expect tab.attribute(css(".timeline circle"), "cx") == "0.0"
    tab.click("Rock")
    wait(1s)
    expect score(tab, "rocking") == on_a_fresh_page
  }
}

test "straight after a second take, my last timing is that take and not the first" {
  set_time_limit(2m)
  tab = open_finished_page()
  tab.click("Pound again")
  do_the_take(() => tab.click("Tap"))
  second = score(tab, "taps")
  tab.click("Use my last timing")
  expect score(tab, "taps") == second
}

type Step = whole_take | half_take | retype | another_joke | shake_for_me | watch_loop

// `turn` makes each take and each message unlike those before it.
fn do_step(tab: BrowserTab, step: Step, turn: Int) {
  if step is :whole_take | :half_take and tab.is_enabled("Pound again") { tab.click("Pound again") }
  match step {
    :whole_take => {
      tap_times(tab, 8)
      wait(200ms * turn)
      tap_times(tab, 1)
      wait(400ms)
    }
    :half_take => tap_times(tab, 3)
    :retype => tab.type("What you mean", "Take {turn}")
    :another_joke => tab.click("Try another joke")
    :shake_for_me => {
      tab.click("Shake it for me")
      wait(10200ms)
    }
    :watch_loop => {
      wait(4s)
      if tab.is_visible("Play the loop") and tab.is_enabled("Play the loop") {
        tab.click("Play the loop")
      }
    }
  }
}

test "after any two steps, what the maker last made can be had back" {
  set_time_limit(5m)
  tab = open_finished_page()
  first = Step.all[each(0..6)]
  var last_take = score(tab, "taps"), last_typed: Text? = none, turn = 0
  for second in Step.all {
    for step in [first, second] {
      turn += 1
      do_step(tab, step, turn)
      if step == :whole_take { last_take = score(tab, "taps") }
      if step == :retype { last_typed = tab.value("What you mean") }
    }

    tab.click("Use my last timing")
    expect score(tab, "taps") == last_take
    if tab.is_visible("Back to my words") { tab.click("Back to my words") }
    if last_typed is some(typed) { expect tab.value("What you mean") == typed }
  }
}

test "after any step, a reload keeps the fields and all that could be had back" {
  set_time_limit(3m)
  tab = open_finished_page()
  var last_take = score(tab, "taps"), last_typed: Text? = none
  for turn, step in [Step.all[each(0..6)], :retype, :another_joke] {
    do_step(tab, step, turn + 1)
    if step == :whole_take { last_take = score(tab, "taps") }
    if step == :retype { last_typed = tab.value("What you mean") }

    before = (tab.value("What you would say"), tab.value("What you mean"))
    tab.reload()
    expect (tab.value("What you would say"), tab.value("What you mean")) == before
    expect shows_dots(tab) and score(tab, "taps") == ""

    tab.click("Use my last timing")
    expect score(tab, "taps") == last_take
    if tab.is_visible("Back to my words") { tab.click("Back to my words") }
    expect tab.value("What you mean") == (last_typed else before.1)
  }
}

// The taps of "Use my last timing", once that's fitted to three parts.
fn last_timing_for_three(tab: BrowserTab) -> Text {
  tab.type("What you mean", "[a][b][c]")
  tab.click("Use my last timing")
  score(tab, "taps")
}

// Eight taps at once, and then one for each part, after 0.2 s, 0.4 s and 0.6 s.
fn take_three_beats(tab: BrowserTab) {
  tab.type("What you mean", "[a][b][c]")
  tap_times(tab, 8)
  for beat in 1..=3 {
    wait(200ms * beat)
    tap_times(tab, 1)
  }

  wait(400ms)
}

test "a ready-made timing finishes fewer parts, and leaves my last timing as it was" {
  set_time_limit(3m)
  tab = open_page()
  take_three_beats(tab)
  mine = score(tab, "taps")
  tab.type("What you mean", each("abc", "[a]b[c]"))
  tab.click(each("Use my last timing", "Shake it for me"))
  wait(17s)
  expect poster_label(tab).ends_with("ABC")
  tab.reload()
  expect last_timing_for_three(tab) == mine
}

test "taking over by hand changes my last timing only if I finish" {
  set_time_limit(3m)
  tab = open_finished_page()
  before = last_timing_for_three(tab)
  tab.click("Shake it for me")
  wait(11s)
  expect tab.texts(css(".last-tap")) == ["Two taps left"]
  taps = each(1, 2)
  tap_times(tab, taps)
  wait(5s)
  taken_over = score(tab, "taps")
  expect tab.is_enabled("Tap") == (taps == 1)
  expect last_timing_for_three(tab) == if taps == 2 { taken_over } else { before }
}
