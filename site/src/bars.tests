// The lines that can be read on the page, for messages with bars.
import test_tabs { BrowserTab, css, wait }
import ./helpers { grains, grains_as_drawn, in_order, open_page, poster_label, tap_times }
import ./joke { Joke }
import ./letter_reader { read_lines, thickened }
import ./passage { Passage }

with test_tabs

fn open_with(said: Str, meant: Str) -> BrowserTab {
  tab = open_page()
  tab.type("What you would say", said)
  tab.type("What you mean", meant)
  wait(1s)
  tab
}

// A crumb is drawn at least 9 wide, which closes the gaps between them.
fn opening_lines(tab: BrowserTab) -> List<Text> { read_lines(thickened(grains(tab, "crumbs"), 4)) }

fn ending_lines(tab: BrowserTab) -> List<Text> { read_lines(grains(tab, "flour")) }

// Eight taps show just these lines, with the rest a haze, and then one more finishes the poster.
fn sift_by_way_of(tab: BrowserTab, meant: Str, lines: [Text]) {
  tap_times(tab, 8)
  wait(3s)
  expect tab.texts(css(".last-tap")) == ["One tap left"]
  pause = grains_as_drawn(tab, "flour")

  // The next frame, at which the tap lands, is up to 0.2 s away.
  tap_times(tab, 1)
  wait(3200ms)
  ending = grains_as_drawn(tab, "flour")
  rest = Passage(meant, lines.join(" "), ending)
  expect rest.is_hidden_in(pause)

  waiting = Set.of(rest.specks)
  others = List.filled_by(pause.size, i => Int(i)).filter(i => not waiting.has(i))
  expect read_lines(others.map(i => pause[i])) == lines
}

test "both messages keep their lines, and the label has a space for each bar" {
  set_time_limit(2m)
  tab = open_with("No trouble|at all", "This took three|days")
  expect opening_lines(tab) == ["NO TROUBLE", "AT ALL"]
  expect poster_label(tab).ends_with(": NO TROUBLE AT ALL")
  sift_by_way_of(tab, "This took three|days", ["THIS TOOK THREE"])
  expect ending_lines(tab) == ["THIS TOOK THREE", "DAYS"]
  expect poster_label(tab).ends_with(": THIS TOOK THREE DAYS")
}

test "a part can be a line of its own, and a reload keeps the bars as they were typed" {
  set_time_limit(2m)
  (said, meant) = ("|So || sorry", "We are out|of cake.|[I ate it.]")
  tab = open_with(said, meant)
  sift_by_way_of(tab, meant, ["WE ARE OUT", "OF CAKE."])
  expect ending_lines(tab) == ["WE ARE OUT", "OF CAKE.", "I ATE IT."]

  tab.reload()
  expect tab.value("What you would say") == said and tab.value("What you mean") == meant
  tab.click("Use my last timing")
  wait(8s)
  expect ending_lines(tab) == ["WE ARE OUT", "OF CAKE.", "I ATE IT."]
}

test "a part with a bar in it waits for one tap" {
  set_time_limit(2m)
  meant = "Ask me again|and [I move to|New Zealand]"
  tab = open_with("Of course", meant)
  sift_by_way_of(tab, meant, ["ASK ME AGAIN", "AND"])
  expect ending_lines(tab) == ["ASK ME AGAIN", "AND I MOVE TO", "NEW ZEALAND"]
}

test "bars that change no line move no grain" {
  set_time_limit(2m)
  plain = Joke { said: "No trouble at all", meant: "This took three days" }
  meant = each("This took | three days", "This took||three days", "|This took|three days|")
  tab = open_with("|No trouble at all|", meant)
  expect opening_lines(tab) == ["NO", "TROUBLE", "AT ALL"]
  expect grains(tab, "crumbs") == in_order(plain.opening().crumbs)
  tap_times(tab, 9)
  wait(4s)
  expect grains(tab, "flour") == in_order(plain.ending().flour)
}
