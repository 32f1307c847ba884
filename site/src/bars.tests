// The lines that can be read on the page, for messages with bars.
import test_tabs { BrowserTab, css, wait }
import ./fixtures { first_sample, in_order }
import ./helpers { grains, open_with, poster_label, tap_times }
import ./letter_reader { read_lines, thickened }
import ./passage { Passage }
import ./pause { flour_outside, pause_and_ending }

with test_tabs

// A crumb is drawn at least 9 wide, which closes the gaps between them.
fn opening_lines(tab: BrowserTab) -> List<Text> { read_lines(thickened(grains(tab, "crumbs"), 4)) }

fn ending_lines(tab: BrowserTab) -> List<Text> { read_lines(grains(tab, "flour")) }

// Eight taps show just these lines, with the rest a haze, and then one more finishes the poster.
fn sift_by_way_of(tab: BrowserTab, meant: Str, lines: [Text]) {
  (pause, ending) = pause_and_ending(tab)
  rest = Passage(meant, lines.join(" "), ending.flour)
  expect rest.is_hidden_in(pause.flour)
  expect read_lines(flour_outside([rest], pause.flour)) == lines
}

test "both messages keep their lines, and the label has a space for each bar" {
  set_time_limit(2m)
  tab = open_with("No trouble|at all", "This took three|days")
  expect opening_lines(tab) == ["NO TROUBLE", "AT ALL"]
  expect poster_label(tab).ends_with(": NO TROUBLE AT ALL")
  sift_by_way_of(tab, "This took three|days", ["THIS TOOK THREE"])
  expect ending_lines(tab) == ["THIS TOOK THREE", "DAYS"]
  expect poster_label(tab).ends_with(": THIS TOOK THREE DAYS")
}

test "a part can be a line of its own, and a reload keeps the bars as they were typed" {
  set_time_limit(2m)
  (said, meant) = ("|So || sorry", "We are out|of cake.|[I ate it.]")
  tab = open_with(said, meant)
  sift_by_way_of(tab, meant, ["WE ARE OUT", "OF CAKE."])
  expect ending_lines(tab) == ["WE ARE OUT", "OF CAKE.", "I ATE IT."]

  tab.reload()
  expect tab.value("What you would say") == said and tab.value("What you mean") == meant
  tab.click("Use my last timing")
  wait(8s)
  expect ending_lines(tab) == ["WE ARE OUT", "OF CAKE.", "I ATE IT."]
}

test "a part with a bar in it waits for one tap" {
  set_time_limit(2m)
  meant = "Ask me again|and [I move to|New Zealand]"
  tab = open_with("Of course", meant)
  sift_by_way_of(tab, meant, ["ASK ME AGAIN", "AND"])
  expect ending_lines(tab) == ["ASK ME AGAIN", "AND I MOVE TO", "NEW ZEALAND"]
}

test "bars that change no line move no grain" {
  set_time_limit(2m)
  meant = each("This took | three days", "This took||three days", "|This took|three days|")
  tab = open_with("|No trouble at all|", meant)
  expect opening_lines(tab) == ["NO", "TROUBLE", "AT ALL"]
  expect grains(tab, "crumbs") == in_order(first_sample.opening().crumbs)
  tap_times(tab, 9)
  wait(4s)
  expect grains(tab, "flour") == in_order(first_sample.ending().flour)
}
