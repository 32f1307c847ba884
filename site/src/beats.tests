// What can be read on the page at each beat of a message with brackets, in the take and the loop.
import test_tabs { BrowserTab, css, wait }
import ./haze_reader { read_through_haze }
import ./helpers {
  advice, do_two_beats, grains, grains_as_drawn, in_order, open_page, open_two_part_sample,
  poster_label, shows_dots, summary_on, tap_times, the_two_beats,
}
import ./joke { Joke }
import ./letter_reader { read_letters, read_lines }
import ./passage { Passage }
import ./point { Point }

with test_tabs

// Checks that the flour reads as `lead` and then `tail`, with all that's between them a haze.
fn expect_shown(tab: BrowserTab, whole: Joke, lead: Str, hidden: Str, tail: Str = "") {
  (flour, ending) = (grains_as_drawn(tab, "flour"), whole.ending().flour)
  part = Passage(whole.meant, lead, as_drawn(ending), own: hidden)
  expect part.is_hidden_in(flour)
  expect read_through_haze(flour, ending, part.height) == "{lead} {tail}".trim()
}

// The page deals the specks into three layers.
fn as_drawn(specks: [Point]) -> List<Point> {
  [0, 1, 2].flat_map(layer => List.filled_by(specks.size / 3, i => specks[3 * i + layer]))
}

test "eight taps show all that's outside one pair of brackets, and one more tap finishes" {
  set_time_limit(3m)
  (meant, lead, hidden, tail) = each(
    ("This took [three days]", "THIS TOOK", "THREE DAYS", ""),
    ("You will [not] be missed", "YOU WILL", "NOT", "BE MISSED"),
    ("You were [un]helpful!", "YOU WERE", "UN", "HELPFUL!"),
    ("[Dave] ate it", "", "DAVE", "ATE IT"),
    ("[Not a chance]", "", "NOT A CHANCE", ""),
  )
  whole = Joke { said: "No trouble at all", meant: meant.replace("[", "").replace("]", "") }
  tab = open_page()
  tab.type("What you mean", meant)
  wait(1s)
  expect grains(tab, "flour") == in_order(whole.opening().flour)
  tap_times(tab, 8)
  wait(3s)
  expect_shown(tab, whole, lead, hidden, tail: tail)
  expect tab.texts(css(".last-tap")) == ["One tap left"]

  // The next frame, at which the tap lands, is up to 0.2 s away.
  tap_times(tab, 1)
  wait(3200ms)
  expect grains_as_drawn(tab, "flour") == as_drawn(whole.ending().flour)
  expect grains(tab, "crumbs") == in_order(whole.ending().crumbs)
  expect poster_label(tab).ends_with(": {whole.meant.upper_ascii()}")
}

const away = Joke {
  said: "I would love to help you move",
  meant: "I am away|that day,|whichever it is",
}

// The sample's strokes are too thin for `read_through_haze`, which misreads even its ending. So
// this reads the specks that are on their final places, and all the others have to be a haze.
fn expect_sample_shows(tab: BrowserTab, lead: Str) {
  (flour, ending) = (grains_as_drawn(tab, "flour"), as_drawn(away.ending().flour))
  caught = List.filled_by(flour.size, i => Int(i)).filter(i => flour[i] == ending[i])
  rest = Passage(away.meant, lead, ending)
  expect read_letters(caught.map(i => flour[i])) == lead
  expect caught.size + rest.specks.size == 7200 and rest.is_hidden_in(flour)
}

test "the sample with two parts shows one more at each tap" {
  set_time_limit(3m)
  tab = open_two_part_sample()
  for _ in 0..8 {
    tab.click("Tap")
    wait(400ms)
  }

  wait(2s)
  expect_sample_shows(tab, "I AM AWAY")
  expect advice(tab) == "Two taps left. Make them wait for it."
  tab.click("Tap")
  wait(2s)
  expect_sample_shows(tab, "I AM AWAY THAT DAY,")
  expect tab.texts(css(".last-tap")) == ["One tap left"]
  expect shows_dots(tab) and tab.is_disabled("Save as a looping GIF")
  tab.click("Tap")
  wait(400ms)
  expect summary_on(tab) == the_two_beats
  wait(3s)
  expect read_lines(grains(tab, "flour")) == ["I AM AWAY", "THAT DAY,", "WHICHEVER IT IS"]
}

test "its loop keeps both beats, each time round" {
  set_time_limit(3m)
  tab = open_two_part_sample()
  do_two_beats(tab)

  // The grains gather for 1.6 s and hold for 2.2 s, so the parts' taps are due at 9 s and 11 s.
  tab.click("Play the loop")
  for _ in 0..2 {
    wait(8800ms)
    expect_sample_shows(tab, "I AM AWAY")
    wait(2s)
    expect_sample_shows(tab, "I AM AWAY THAT DAY,")
    wait(3600ms)
    expect poster_label(tab).ends_with("I AM AWAY THAT DAY, WHICHEVER IT IS")
    expect read_lines(grains(tab, "flour")) == ["I AM AWAY", "THAT DAY,", "WHICHEVER IT IS"]
    wait(1800ms)
  }
}

fn rock(tab: BrowserTab, seconds: Int) {
  for _ in 0..seconds {
    tab.click("Rock")
    wait(1s)
  }
}

test "rocking uncovers no part, and two taps at once uncover two" {
  set_time_limit(5m)
  whole = Joke { said: "No trouble at all", meant: "No, no and no" }
  tab = open_page()
  tab.type("What you mean", "[No,] [no] [and no]")
  rock(tab, 30)
  expect_shown(tab, whole, "", "NO, NO AND NO")
  expect tab.texts(css(".last-tap")) == ["Three taps left"]
  tap_times(tab, 1)
  rock(tab, 10)
  expect_shown(tab, whole, "NO,", "NO AND NO")
  expect tab.texts(css(".last-tap")) == ["Two taps left"]
  tap_times(tab, 2)
  wait(3200ms)
  expect read_letters(grains(tab, "flour")) == "NO, NO AND NO"
}
