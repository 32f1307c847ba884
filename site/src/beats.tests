// What can be read on the page at each beat, in the take and the loop. It's the rule of
// waiting.tests, for a few messages.
import test_tabs { BrowserTab, css, wait }
import ./fixtures { first_sample, in_order, without_brackets }
import ./haze_reader { read_through_haze }
import ./helpers {
  advice, do_two_beats, grains, grains_as_drawn, open_page, open_two_part_sample, open_with,
  poster_label, shows_dots, summary_on, tap_times, the_two_beats,
}
import ./joke { Joke }
import ./letter_reader { read_letters, read_lines }
import ./passage { Passage }
import ./pause { expect_pause, flour_outside, pause_and_ending }
import ./point { Point }

with test_tabs

test "the pause shows the words before the last and a haze, and the last tap clears it" {
  set_time_limit(3m)
  (joke, lead) = each(
    (first_sample, "THIS TOOK THREE"),
    (Joke { said: "Happy to stay", meant: "I quit :)" }, "I"),
    (Joke { said: "Happy to stay", meant: "You are passive-aggressive" }, "YOU ARE"),
    (Joke { said: "I will think about it", meant: "Never" }, ""),
  )
  (pause, ending) = pause_and_ending(open_with(joke.said, joke.meant))
  expect in_order(ending.flour) == in_order(joke.ending().flour)

  word = Passage(joke.meant, lead, ending.flour)
  expect_pause(pause, ending, [word])
  expect read_through_haze(pause.flour, ending.flour, word.height) == lead
  expect not word.is_hidden_in(ending.flour)
}

// These strokes are too thin for `read_through_haze`, which misreads even their ending.
test "eight taps at once leave a long message's lines clear, with the crumbs below them" {
  set_time_limit(3m)
  meant = "I have read all of it and I will change nothing"
  lines: List<Text> = ["I HAVE READ", "ALL OF IT AND", "I WILL CHANGE"]
  (pause, ending) = pause_and_ending(open_with("Thanks for the feedback", meant))
  expect read_lines(ending.flour) == lines + ["NOTHING"]

  word = Passage(meant, lines.join(" "), ending.flour)
  expect_pause(pause, ending, [word])
  others = flour_outside([word], pause.flour)
  expect read_lines(others) == lines
  lowest = others.map(speck => speck.y).max() else panic("no flour")
  expect pause.crumbs.all(crumb => crumb.y > lowest)
}

test "a smiley with a letter in it is the last word" {
  set_time_limit(2m)
  joke = Joke { ..first_sample, meant: "I quit :D" }
  (pause, ending) = pause_and_ending(open_with(joke.said, joke.meant))
  smiley = Passage(joke.meant, "I QUIT", ending.flour)
  expect_pause(pause, ending, [smiley])
  expect read_through_haze(pause.flour, ending.flour, smiley.height) == "I QUIT"

  // The reader doesn't know a colon, and would take its height for a capital's.
  colon = Passage(joke.meant, "I QUIT", ending.flour, own: ":")
  expect read_lines(flour_outside([colon], ending.flour)) == ["I QUIT", "D"]
  expect in_order(ending.flour) == in_order(joke.ending().flour)
}

test "both halves of a broken last word wait, each under some of the crumbs" {
  set_time_limit(2m)
  meant = "We love antidisestablishmentarianism"
  (pause, ending) = pause_and_ending(open_with("Fine", meant))
  word = Passage(meant, "WE LOVE", ending.flour)
  expect_pause(pause, ending, [word])
  expect read_lines(flour_outside([word], pause.flour)) == ["WE LOVE"]
  for half in [
    Passage(meant, "WE LOVE", ending.flour, own: "ANTIDISESTABLI-"),
    Passage(meant, "WE LOVE ANTIDISESTABLI-", ending.flour),
  ] {
    expect half.is_hidden_in(pause.flour)
    expect pause.crumbs.count(crumb => half.places.any(place => place.is_near(crumb, 12))) > 40
  }

  expect read_lines(ending.flour) == ["WE LOVE", "ANTIDISESTABLI-", "SHMENTARIANISM"]
}

// Checks that the flour reads as `lead` and then `tail`, with all that's between them a haze.
fn expect_shown(flour: [Point], whole: Joke, lead: Str, hidden: Str, tail: Str = "") {
  ending = whole.ending().flour
  part = Passage(whole.meant, lead, as_drawn(ending), own: hidden)
  expect part.is_hidden_in(flour)
  expect read_through_haze(flour, ending, part.height) == "{lead} {tail}".trim()
}

// The page deals the specks into three layers.
fn as_drawn(specks: [Point]) -> List<Point> {
  [0, 1, 2].flat_map(layer => List.filled_by(specks.size / 3, i => specks[3 * i + layer]))
}

test "eight taps show all that's outside one pair of brackets, and one more tap finishes" {
  set_time_limit(3m)
  (meant, lead, hidden, tail) = each(
    ("This took [three days]", "THIS TOOK", "THREE DAYS", ""),
    ("You will [not] be missed", "YOU WILL", "NOT", "BE MISSED"),
    ("You were [un]helpful!", "YOU WERE", "UN", "HELPFUL!"),
    ("[Dave] ate it", "", "DAVE", "ATE IT"),
    ("[Not a chance]", "", "NOT A CHANCE", ""),
  )
  whole = Joke { said: "No trouble at all", meant: without_brackets(meant) }
  tab = open_page()
  tab.type("What you mean", meant)
  wait(1s)
  expect grains(tab, "flour") == in_order(whole.opening().flour)
  (pause, ending) = pause_and_ending(tab)
  expect_shown(pause.flour, whole, lead, hidden, tail: tail)
  expect ending.flour == as_drawn(whole.ending().flour)
  expect in_order(ending.crumbs) == in_order(whole.ending().crumbs)
  expect poster_label(tab).ends_with(": {whole.meant.upper_ascii()}")
}

const away = Joke {
  said: "I would love to help you move",
  meant: "I am away|that day,|whichever it is",
}

// The sample's strokes are too thin for `read_through_haze`, which misreads even its ending. So
// this reads the specks that are on their final places, and all the others have to be a haze.
fn expect_sample_shows(tab: BrowserTab, lead: Str) {
  (flour, ending) = (grains_as_drawn(tab, "flour"), as_drawn(away.ending().flour))
  caught = List.filled_by(flour.size, i => Int(i)).filter(i => flour[i] == ending[i])
  rest = Passage(away.meant, lead, ending)
  expect read_letters(caught.map(i => flour[i])) == lead
  expect caught.size + rest.specks.size == 7200 and rest.is_hidden_in(flour)
}

test "the sample with two parts shows one more at each tap" {
  set_time_limit(3m)
  tab = open_two_part_sample()
  for _ in 0..8 {
    tab.click("Tap")
    wait(400ms)
  }

  wait(2s)
  expect_sample_shows(tab, "I AM AWAY")
  expect advice(tab) == "Two taps left. Make them wait for it."
  tab.click("Tap")
  wait(2s)
  expect_sample_shows(tab, "I AM AWAY THAT DAY,")
  expect tab.texts(css(".last-tap")) == ["One tap left"]
  expect shows_dots(tab) and tab.is_disabled("Save as a looping GIF")
  tab.click("Tap")
  wait(400ms)
  expect summary_on(tab) == the_two_beats
  wait(3s)
  expect read_lines(grains(tab, "flour")) == ["I AM AWAY", "THAT DAY,", "WHICHEVER IT IS"]
}

test "the loop of the sample with two parts keeps both beats, each time round" {
  set_time_limit(3m)
  tab = open_two_part_sample()
  do_two_beats(tab)

  // The grains gather for 1.6 s and hold for 2.2 s, so the parts' taps are due at 9 s and 11 s.
  tab.click("Play the loop")
  for _ in 0..2 {
    wait(8800ms)
    expect_sample_shows(tab, "I AM AWAY")
    wait(2s)
    expect_sample_shows(tab, "I AM AWAY THAT DAY,")
    wait(3600ms)
    expect poster_label(tab).ends_with("I AM AWAY THAT DAY, WHICHEVER IT IS")
    expect read_lines(grains(tab, "flour")) == ["I AM AWAY", "THAT DAY,", "WHICHEVER IT IS"]
    wait(1800ms)
  }
}

fn rock(tab: BrowserTab, seconds: Int) {
  for _ in 0..seconds {
    tab.click("Rock")
    wait(1s)
  }
}

test "rocking uncovers no part, and two taps at once uncover two" {
  set_time_limit(5m)
  whole = Joke { said: "No trouble at all", meant: "No, no and no" }
  tab = open_page()
  tab.type("What you mean", "[No,] [no] [and no]")
  rock(tab, 30)
  expect_shown(grains_as_drawn(tab, "flour"), whole, "", "NO, NO AND NO")
  expect tab.texts(css(".last-tap")) == ["Three taps left"]
  tap_times(tab, 1)
  rock(tab, 10)
  expect_shown(grains_as_drawn(tab, "flour"), whole, "NO,", "NO AND NO")
  expect tab.texts(css(".last-tap")) == ["Two taps left"]
  tap_times(tab, 2)
  wait(3200ms)
  expect read_letters(grains(tab, "flour")) == "NO, NO AND NO"
}
