import test_tabs { BrowserTab, becomes_true, css, role, wait }
import ./fixtures { first_sample, in_order }
import ./helpers {
  do_the_take, do_two_beats, fields, grains, grains_as_drawn, open_page, open_two_part_sample,
  poster_label, shows_dots, summary_on, tap_times, the_take, the_two_beats,
}
import ./joke { Joke }
import ./point { Point }

with test_tabs

const own = Joke { said: "No worries", meant: "You owe me lunch" }

fn make_own_poster(tab: BrowserTab) {
  tab.type("What you would say", own.said)
  tab.type("What you mean", own.meant)
  wait(1s)
  do_the_take(() => tab.click("Tap"))
}

fn expect_unshaken(tab: BrowserTab, joke: Joke) {
  expect fields(tab) == joke and shows_dots(tab)
  expect grains(tab, "crumbs") == in_order(joke.opening().crumbs)
  expect grains(tab, "flour") == in_order(joke.opening().flour)
  expect tab.is_disabled("Save as a looping GIF") and tab.is_disabled("Pound again")
}

fn expect_own_take(tab: BrowserTab) {
  tab.click("Use my last timing")
  wait(10s)
  expect poster_label(tab).ends_with("YOU OWE ME LUNCH") and summary_on(tab) == the_take
}

test "a reload keeps the words and the timing, and comes back unshaken without asking" {
  set_time_limit(2m)
  tab = open_page()
  make_own_poster(tab)
  tab.reload()
  expect_unshaken(tab, own)
  wait(5s)
  expect_unshaken(tab, own)
  expect tab.browser_messages().is_empty() and tab.address() == "/"
  expect_own_take(tab)
}

test "two reloads keep a sample, and the way back to my words, but not half a take" {
  set_time_limit(2m)
  tab = open_page()
  make_own_poster(tab)
  tab.click("Try another joke")
  tap_times(tab, 3)
  wait(400ms)
  for _ in 0..2 { tab.reload() }
  expect_unshaken(tab, first_sample)
  tab.click("Back to my words")
  expect fields(tab) == own
  expect_own_take(tab)
}

test "a reload from inside the second field covers it, and keeps its complaint" {
  meant = each("Уходи", "You owe me lunch 🙂")
  tab = open_page()
  tab.type("What you mean", meant)
  tab.reload()
  expect_unshaken(tab, Joke { ..first_sample, meant })
  expect tab.texts(role(:alert))
    == ["The meal can’t spell some of this. Click the field to see what."]
}

test "entering the page's address again is a reload too" {
  tab = open_page()
  tab.type("What you mean", "Ages")
  tab.visit("/")
  expect_unshaken(tab, Joke { ..first_sample, meant: "Ages" })
}

test "a new tab starts on the sample, and its words don't reach the first" {
  set_time_limit(2m)
  tab = open_page()
  make_own_poster(tab)
  other = open_page()
  expect_unshaken(other, first_sample)
  expect not other.is_visible("Back to my words") and not other.is_visible("Use my last timing")
  other.type("What you would say", "Lovely")
  tab.reload()
  expect_unshaken(tab, own)
  expect tab.stored_keys(:local).is_empty() and tab.stored_keys(:device).is_empty()
}

// Every grain of "Use my last timing", five times a second until it's clear.
fn replay(tab: BrowserTab) -> List<List<Point>> {
  tab.click("Use my last timing")
  frames = List.filled_by(35, _ => {
    wait(200ms)
    grains_as_drawn(tab, "crumbs") + grains_as_drawn(tab, "flour")
  })

  expect poster_label(tab).ends_with("THIS TOOK THREE DAYS")
  frames
}

test "aimed taps and drags give the same poster after a reload, grain for grain" {
  set_time_limit(3m)
  (tab, slate) = (open_page(), css(".poster"))
  tab.point_at(slate, 301.0, 247.0)
  tab.pointer_down()
  for x in [353.0, 277.0, 331.0] {
    tab.point_at(slate, x, x - 61.0)
    wait(200ms)
  }

  tab.pointer_up()
  for tap in 0..9 {
    tab.point_at(slate, 7.0 + 67.0 * F64(tap), 11.0 + 43.0 * F64(tap))
    tab.pointer_down()
    tab.pointer_up()
    wait(200ms)
  }

  tab.click("Pound again")
  wait(3s)
  before = replay(tab)
  tab.reload()
  expect replay(tab) == before
}

test "with the storage full, a take can be made and saved, and no error shows" {
  set_time_limit(5m)
  tab = open_page()
  tab.set_storage_full(true)
  make_own_poster(tab)
  expect summary_on(tab) == the_take and tab.count(role(:alert)) == 0
  tab.click("Save as a looping GIF")
  expect becomes_true(1m, () => tab.is_visible("Saved as no-worries.gif"))
  expect tab.downloads().size == 1 and tab.browser_messages().is_empty()
}

test "once the storage is full, a reload gives the sample, and not words that were replaced" {
  tab = open_page()
  tab.type("What you mean", "Oops")
  tab.set_storage_full(true)
  tab.type("What you mean", "On second thoughts")
  tab.reload()
  expect_unshaken(tab, first_sample)
  expect not tab.is_visible("Back to my words")
}

type Damage = cut_short | emptied | other_shape | out_of_order | unfinished | off_the_poster

fn damaged(damage: Damage, text: Str) -> Text {
  match damage {
    :cut_short => text[..text.size / 2]
    :emptied => ""
    :other_shape => `{"words":7}`
    :out_of_order => text.replace(`"tick":0`, `"tick":999`)
    :unfinished => text.cut_text(`,{"tick"`).0 + "]}"
    :off_the_poster => text.replace(`"x":`, `"x":-`)
  }
}

test "if what was kept is damaged, the page opens on the sample, and nine taps finish it" {
  set_time_limit(2m)
  tab = open_page()
  tab.type("What you would say", "Hi")
  tap_times(tab, 9)
  wait(400ms)
  kept = tab.stored(:session, key) else panic("nothing was kept")
  tab.store(:session, key, damaged(Damage.all[each(0..6)], kept))
  tab.reload()
  expect_unshaken(tab, first_sample)
  expect not tab.is_visible("Back to my words") and not tab.is_visible("Use my last timing")
  expect tab.count(role(:alert)) == 0

  tap_times(tab, 9)
  wait(4s)
  expect poster_label(tab).ends_with("THIS TOOK THREE DAYS")
}

fn summary_after(tab: BrowserTab, button: Str, time: Duration) -> Text {
  tab.click(button)
  wait(time)
  summary_on(tab)
}

test "a reload keeps brackets and several beats, which then finish any number of parts" {
  set_time_limit(5m)
  tab = open_two_part_sample()
  do_two_beats(tab)
  expect summary_on(tab) == the_two_beats
  tab.reload()
  expect fields(tab).meant == "I am away|[that day,]|[whichever it is]" and shows_dots(tab)
  tab.type("What you mean", "I am away")
  expect summary_after(tab, "Use my last timing", 8s) == the_take

  mine = "A loop of 18.2 s, with pauses of 2.4 s, 2.0 s and 2.0 s before the last three taps."
  tab.type("What you mean", "[No,] [no] [and no]")
  expect summary_after(tab, "Use my last timing", 12s) == mine
  expect summary_after(tab, "Shake it for me", 17s)
    == "A loop of 23.8 s, with pauses of 3.3 s, 3.3 s and 3.3 s before the last three taps."
  tab.reload()
  expect summary_after(tab, "Use my last timing", 12s) == mine

  tab.click("Try another joke")
  expect fields(tab) == first_sample
  expect summary_after(tab, "Shake it for me", 11s)
    == "A loop of 17.2 s, with a pause of 3.3 s before the last tap."
}

test "what a tab kept before there were brackets still comes back" {
  set_time_limit(2m)
  words = `{"said":"No worries","meant":"You owe me lunch"}`
  tap = `{"tap":{"x":1000,"y":700}}`
  cues = [0, 10, 20, 30, 40, 50, 60, 70, 130].map(
    tick => `{"tick":` + "{tick}" + `,"gesture":` + tap + "}"
  )
  tab = open_page()
  tab.store(
    :session,
    key,
    `{"words":` + words + `,"own_words":` + words + `,"cues":[` + cues.join(",") + "]}",
  )
  tab.reload()
  expect_unshaken(tab, own)
  expect_own_take(tab)
}

test "a kept timing with a tap more than three parts could use is damaged" {
  taps = each(11, 12)
  cues = List.filled(taps, Cue { tick: 0, gesture: :tap(basket.middle) })
  text = json.encode(Kept { words: own, own_words: none, cues })
  expect (read_back(text) is none) == (taps == 12)
}
