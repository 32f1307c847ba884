// No part of the last word can be read before the last tap. These look at all that's in the basket,
// and not just at the specks that have caught.
import random
import test_tabs { css, wait }
import ./haze_reader { read_through_haze }
import ./helpers { grains_as_drawn, in_order, open_page, tap_times }
import ./joke { Joke }
import ./letter_reader { read_lines }
import ./passage { Passage }
import ./point { Point }
import ./samples
import ./shake { Gesture }
import ./sifting { Sifting }
import ./vector { Vector }

const polite = Joke { said: "No trouble at all", meant: "This took three days" }

test "the pause shows the words before the last and a haze, and the last tap clears it"
    with test_tabs {
  set_time_limit(3m)
  (joke, lead) = each(
    (polite, "THIS TOOK THREE"),
    (Joke { said: "Happy to stay", meant: "I quit :)" }, "I"),
    (Joke { said: "Happy to stay", meant: "You are passive-aggressive" }, "YOU ARE"),
    (Joke { said: "I will think about it", meant: "Never" }, ""),
  )
  tab = open_page()
  tab.type("What you would say", joke.said)
  tab.type("What you mean", joke.meant)
  wait(1s)
  tap_times(tab, 8)
  wait(3s)
  expect tab.texts(css(".last-tap")) == ["One tap left"]
  (pause, crumbs) = (grains_as_drawn(tab, "flour"), grains_as_drawn(tab, "crumbs"))

  // The next frame, at which the tap lands, is up to 0.2 s away.
  tap_times(tab, 1)
  wait(3200ms)
  ending = grains_as_drawn(tab, "flour")
  expect in_order(ending) == in_order(joke.ending().flour)

  word = Passage(joke.meant, lead, ending)
  expect read_through_haze(pause, ending, word.height) == lead
  expect word.is_hidden_in(pause) and not word.is_hidden_in(ending)
  expect not touches_other_letters(crumbs, word, ending)
}

// A crumb is drawn up to 12 across or down from its place.
fn touches_other_letters(crumbs: [Point], word: Passage, ending: [Point]) -> Bool {
  waiting = Set.of(word.places)
  ending.any(place => not waiting.has(place) and crumbs.any(crumb => crumb.is_near(place, 12)))
}

// These strokes are too thin for `read_through_haze`, which misreads even their ending.
test "eight taps at once leave a long message's lines clear, with the crumbs below them"
    with test_tabs {
  set_time_limit(3m)
  meant = "I have read all of it and I will change nothing"
  lines: List<Text> = ["I HAVE READ", "ALL OF IT AND", "I WILL CHANGE"]
  tab = open_page()
  tab.type("What you would say", "Thanks for the feedback")
  tab.type("What you mean", meant)
  wait(1s)
  tap_times(tab, 8)
  wait(3s)
  (pause, crumbs) = (grains_as_drawn(tab, "flour"), grains_as_drawn(tab, "crumbs"))
  tap_times(tab, 1)
  wait(3200ms)
  ending = grains_as_drawn(tab, "flour")
  expect read_lines(ending) == lines + ["NOTHING"]

  word = Passage(meant, lines.join(" "), ending)
  waiting = Set.of(word.specks)
  others =
    List.filled_by(pause.size, i => Int(i)).filter(i => not waiting.has(i)).map(i => pause[i])
  expect read_lines(others) == lines and word.is_hidden_in(pause)
  expect not touches_other_letters(crumbs, word, ending)
  lowest = others.map(speck => speck.y).max() else panic("no flour")
  expect crumbs.all(crumb => crumb.y > lowest)
}

type Slip = nudged | moved | shrunk | slanted | blurred | mixed_with_haze | one_letter

test "a word isn't taken for a haze just because it's off its place, or partly hidden" {
  ending = polite.ending().flour
  word = Passage(polite.meant, "THIS TOOK THREE", ending)
  (slip, middle) = (Slip.all[each(0..7)], Vector(1400.0, 830.0))
  var rng = random.new(1)
  flour = ending.map(speck => {
    (place, stray) = (Vector.at(speck), Vector.scattered(edit rng) * word.height)
    shown = match slip {
      :nudged => place + Vector(0.0, 3.0)
      :moved => place + Vector(-0.7, 1.0) * word.height
      :shrunk => middle.toward(place, 0.6)
      :slanted => place + Vector(0.0, 0.3 * (place.x - middle.x))
      :blurred => place + stray * 0.25
      :mixed_with_haze => if rng.chance(0.25) { place } else { place + stray }
      :one_letter => if place.x > 1580.0 { place } else { place + stray }
    }

    shown.rounded()
  })

  expect not word.is_hidden_in(flour)
}

// Makes the gesture and lets time pass. Once the shaking has come as far as `from`, the word has to
// be hidden at every tick.
fn watch(edit sifting: Sifting, gesture: Gesture, ticks: Int, word: Passage, from: F64) {
  sifting.apply(gesture)
  for _ in 0..ticks {
    sifting.advance()
    if sifting.shake().progress[0] >= from { expect word.is_hidden_in(sifting.frame.flour) }
  }
}

// The first message's flour is sharp too, until about half of the shaking is done.
const half_done = 0.5

test "the last word is a haze from the first shake, where the first message is out of its way" {
  set_time_limit(2m)
  joke = Joke { said: ".", meant: "We had been meaning to say that you can all go" }
  word = Passage(joke.meant, "WE HAD BEEN MEANING TO SAY THAT YOU CAN ALL", joke.ending().flour)
  var sifting = Sifting(joke)
  for tap in 0..8 { watch(edit sifting, shake.rim_tap(tap), 10, word, 0.0) }
  watch(edit sifting, shake.let_go, 75, word, 0.0)
}

test "half a minute of rocking leaves a message of one word a haze" {
  set_time_limit(2m)
  joke = Joke { said: "I will think about it", meant: "Never" }
  word = Passage(joke.meant, "", joke.ending().flour)
  var sifting = Sifting(joke)
  for swing in 0..150 {
    watch(
      edit sifting,
      shake.full_lean(if swing % 2 == 0 { 1.0 } else { -1.0 }),
      5,
      word,
      half_done,
    )
  }

  watch(edit sifting, shake.let_go, 75, word, half_done)
  expect sifting.shake().is_poised()
  expect read_through_haze(sifting.frame.flour, joke.ending().flour, word.height) == ""
}

type Letter = u8 where 'A' <= it <= 'Z'
type Word = List<Letter> where 1 <= it.size <= 24
type Lead = Int where 0 <= it <= 4
type Sample = Int where 0 <= it < 8

fn text_of(word: [Letter]) -> Text { word.map(letter => "{Char(letter)}").join("") }

test "the last word is a haze on the smallest lines too, though the first message has the same" {
  set_time_limit(2m)
  (lead, last) =
    each(("WE HAD BEEN MEANING TO SAY|", "NO"), ("I|AM|SO|SAD|TO|SAY|WE|ARE|OUT|OF|", "IT"))
  joke = Joke { said: each("Fine", lead + last), meant: lead + last }
  word = Passage(joke.meant, lead, joke.ending().flour)
  var sifting = Sifting(joke)
  for tap in 0..8 { watch(edit sifting, shake.rim_tap(tap), 10, word, half_done) }
  watch(edit sifting, shake.let_go, 75, word, half_done)
}

test "any last word is a haze while the basket waits for the last tap" (
  sample: Sample,
  words_before: Lead,
  last: Word,
  lean: (i8, i8),
) {
  set_time_limit(3m)
  lead = ["WE", "WERE", "MEMBERS", "WHEN"][..words_before].join(" ")
  joke = Joke { said: samples.jokes[sample].said, meant: "{lead} {text_of(last)}" }
  word = Passage(joke.meant, lead, joke.ending().flour)
  var sifting = Sifting(joke)
  for tap in 0..8 { sifting.apply(shake.rim_tap(tap)) }
  for gesture in [Gesture.lean(Vector(F64(lean.0), F64(lean.1))), shake.let_go] {
    sifting.apply(gesture)
    for _ in 0..15 { sifting.advance() }
    expect word.is_hidden_in(sifting.frame.flour)
  }
}

// The crumbs that are still in the basket, three seconds after eight steady taps.
fn crumbs_in_pause(meant: Str) -> List<Point> {
  var sifting = Sifting(Joke { said: "Fine", meant })
  for tap in 0..8 {
    sifting.apply(shake.rim_tap(tap))
    for _ in 0..10 { sifting.advance() }
  }

  for _ in 0..65 { sifting.advance() }
  sifting.frame.crumbs.filter(crumb => crumb.y < 1300)
}

fn spread(lengths: [Int]) -> Int { (lengths.max() else 0) - (lengths.min() else 0) }

test "the crumbs that wait on a narrow letter lie in a round patch, and not in its shape" {
  crumbs = crumbs_in_pause(each("I", "?", "1", "!", "-"))
  (width, height) = (spread(crumbs.map(crumb => crumb.x)), spread(crumbs.map(crumb => crumb.y)))
  expect crumbs.size == 170 and 0.8 < F64(width) / F64(height) < 1.5
}

type Middle = List<Letter> where 2 <= it.size <= 6

// The ends stay as they are, since a letter in a corner can change the size of them all.
test "the crumbs lie just the same if the last word's letters are in another order" (
  has_lead: Bool,
  middle: Middle,
) {
  set_time_limit(3m)
  lead = if has_lead { "WE" } else { "" }
  expect crumbs_in_pause("{lead} N{text_of(middle)}O")
    == crumbs_in_pause("{lead} N{text_of(middle.reversed())}O")
}
