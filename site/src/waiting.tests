// Nothing in a part can be read before its own tap, whether it's in brackets or is the last word.
// These tests look at all that's in the basket, and not just at the specks that have caught.
//
// A new message to try belongs in one of the first two tests. beats.tests checks the same rule on
// the page, and saving.tests in the GIF.
import ./fixtures { Letter, Sample, is_in_basket, run_for, text_of, without_brackets }
import ./haze_reader { read_through_haze }
import ./joke { Joke }
import ./passage { Passage }
import ./pause { expect_pause, parts_in }
import ./point { Point }
import ./samples
import ./shake { Gesture }
import ./sifting { Sifting }
import ./vector { Vector }

type Gap = Int where 0 <= it <= 12
type Swings = Int where 0 <= it <= 6

// A basket that has just had eight taps, so many ticks apart.
fn after_eight_taps(joke: Joke, gap: Gap) -> Sifting {
  var sifting = Sifting(joke)
  for tap in 0..8 {
    run_for(edit sifting, gap)
    sifting.apply(shake.rim_tap(tap))
  }

  sifting
}

fn rock(edit sifting: Sifting, swings: Int) {
  for swing in 0..swings {
    sifting.apply(shake.full_lean(if swing % 2 == 0 { 1.0 } else { -1.0 }))
    run_for(edit sifting, 5)
  }

  sifting.apply(shake.let_go)
}

// Eight taps, and then for each part some rocking, three seconds and a tap. `marked` is what's
// meant, with brackets round whatever should wait.
fn expect_each_beat(joke: Joke, marked: Str, gap: Gap, swings: Swings) {
  plain = Joke { ..joke, meant: without_brackets(marked) }
  (parts, ending) = (parts_in(Joke { ..joke, meant: marked }), plain.ending())
  var sifting = after_eight_taps(joke, gap)
  expect Sifting(joke).frame == plain.opening()
  for uncovered in 0..parts.size {
    rock(edit sifting, swings)
    run_for(edit sifting, 75)
    expect_pause(sifting.frame, ending, parts[uncovered..])
    sifting.apply(shake.rim_tap(uncovered))
  }

  run_for(edit sifting, 75)
  expect sifting.stage == :clear and sifting.frame == ending
}

test "a part waits under crumbs that keep off the other letters, even in the tightest places" {
  set_time_limit(3m)
  meant = each(
    "You were [un]helpful!",
    "[Not a chance]",
    "[a][b][c]",
    "[I] quit[.]",
    "We had been mean[i]ng to say that[,] you can [a]ll go",
    "ÉÉÉÉÉÉÉ ÉÉÉ[ÉÉ]ÉÉÉ ÅÅÅÅÅÅÅÅ ÅÅÅ[ÅÅ]ÅÅÅ ÂÂÂÂÂÂÂ",
    "ÇÇÇÇÇÇÇ ÇÇÇ[ÇÇ]ÇÇÇ ÇÇÇÇÇÇÇÇ ÇÇÇ[ÇÇ]ÇÇÇ ÇÇÇÇÇÇÇ",
    "WWWWWWWWWWWWWH[.]H WWWWWWH[']HWWWWWW WWWWWWH[I]HWWWWWW",
    "Ask me again|and [I move to|New Zealand]",
    // These two are about as small as lines may be.
    "HHHHHHHH[.]HHHHHHH[']HHHHHHHHHH|ÅÅ[I]ÅÅ",
    "Ç|[I]|Å|[I|Å]|Å|Ç|H[.]H|Å|I|I",
  )
  (gap, swings) = each((0, 0), (10, 0), (3, 5))
  expect_each_beat(Joke { said: "No trouble at all", meant }, meant, gap, swings)
}

test "a last word waits under crumbs that keep off the other letters, however quick the taps" {
  set_time_limit(3m)
  (said, marked) = each(
    ("Thanks for the feedback", "I have read all of it and I will change [nothing]"),
    ("No trouble at all", "This took three [days]"),
    ("No trouble at all", "You owe me [lunch]"),
    ("No trouble at all", "[Never]"),
    ("No trouble at all", "I [quit :)]"),
  )
  expect_each_beat(Joke { said, meant: without_brackets(marked) }, marked, each(0, 10), 0)
}

type Letters = List<Letter> where 1 <= it.size <= 4
type Lead = List<Letter> where it.size <= 3

// Letters outside brackets, and then one or two words inside. Either may start a new word.
data Pair { outside: Lead, is_apart: Bool, inside: Letters, second_word: Lead, ends_word: Bool }
type Pairs = List<Pair> where 1 <= it.size <= 3

// No word is long enough to be broken, since a Passage doesn't allow for the hyphen.
fn typed(pairs: [Pair], tail: [Letter]) -> Text {
  var text = ""
  for i, pair in pairs {
    text.add(text_of(pair.outside) + if pair.is_apart or i == 1 { " " } else { "" })
    text.add("[{"{text_of(pair.inside)} {text_of(pair.second_word)}".trim()}]")
    if pair.ends_word { text.add(" ") }
  }

  text + text_of(tail)
}

test "any parts wait for their own taps, and the poster opens and ends as it would without them" (
  sample: Sample,
  pairs: Pairs,
  tail: Lead,
  gap: Gap,
  swings: Swings,
) {
  set_time_limit(3m)
  meant = typed(pairs, tail)
  expect_each_beat(Joke { said: samples.jokes[sample].said, meant }, meant, gap, swings)
}

type Word = List<Letter> where 1 <= it.size <= 7
type Words = List<Word> where it.size <= 4
type Sign = Int where 0 <= it < 4

test "any last word waits for the last tap, however the basket is shaken" (
  sample: Sample,
  lead: Words,
  has_bar: Bool,
  last: Word,
  sign: Sign,
  gap: Gap,
  swings: Swings,
) {
  set_time_limit(3m)
  words = lead.map(word => text_of(word))
  before = if has_bar { words.map(word => "{word}|") } else { words.map(word => "{word} ") }
  marked = "{before.join("")}[{text_of(last)}{["", ".", "?!", " :)"][sign]}]"
  joke = Joke { said: samples.jokes[sample].said, meant: without_brackets(marked) }
  expect_each_beat(joke, marked, gap, swings)
}

// The crumbs that are still in the basket, three seconds after eight taps.
fn crumbs_in_pause(meant: Str, gap: Gap) -> List<Point> {
  var sifting = after_eight_taps(Joke { said: "Fine", meant }, gap)
  run_for(edit sifting, 75)
  sifting.frame.crumbs.filter(is_in_basket)
}

fn spread(lengths: [Int]) -> Int { (lengths.max() else 0) - (lengths.min() else 0) }

test "the crumbs on a narrow part lie in a round patch, and not in its shape" {
  meant = each("I", "?", "1", "!", "-", "[I]", "H[I]M", "No[!]", "So [1] go", "a[-]b")
  crumbs = crumbs_in_pause(meant, each(0, 10))
  (width, height) = (spread(crumbs.map(crumb => crumb.x)), spread(crumbs.map(crumb => crumb.y)))
  expect crumbs.size == 170 and 0.8 < F64(width) / F64(height) < 1.5
}

test "the crumbs lie just the same if a part's letters are in another order" {
  gap = each(0, 10)
  expect crumbs_in_pause("We [will] go [on]ce", gap) == crumbs_in_pause("We [liwl] go [no]ce", gap)
}

type Middle = List<Letter> where 2 <= it.size <= 6

// The ends stay as they are, since a letter in a corner can change the size of them all.
test "the crumbs lie just the same if any last word's inner letters are reversed" (
  has_lead: Bool,
  middle: Middle,
) {
  set_time_limit(3m)
  lead = if has_lead { "WE" } else { "" }
  expect crumbs_in_pause("{lead} N{text_of(middle)}O", 10)
    == crumbs_in_pause("{lead} N{text_of(middle.reversed())}O", 10)
}

test "a short first message doesn't draw the haze over the letters between two parts" {
  joke = Joke {
    said: each(".", "I", "No"),
    meant: "[We had been meaning to say] that [you can all go]",
  }

  var sifting = after_eight_taps(joke, 0)
  run_for(edit sifting, 75)
  ending = joke.ending().flour
  word = Passage(without_brackets(joke.meant), "WE HAD BEEN MEANING TO SAY", ending, own: "THAT")

  // The strokes have over five times as much of their own flour as of the haze.
  flour = sifting.frame.flour.count(speck => word.places.any(place => place.is_near(speck, 5)))
  expect 5 * (flour - word.specks.size) < word.specks.size
}

// Makes the gesture and lets time pass. Once the shaking has come as far as `from`, the word has to
// be hidden at every tick.
fn watch(edit sifting: Sifting, gesture: Gesture, ticks: Int, word: Passage, from: F64) {
  sifting.apply(gesture)
  for _ in 0..ticks {
    sifting.advance()
    if sifting.shake().progress[0] >= from { expect word.is_hidden_in(sifting.frame.flour) }
  }
}

// The first message's flour is sharp too, until about half of the shaking is done.
const half_done = 0.5

test "the last word is a haze from the first shake, where the first message is out of its way" {
  set_time_limit(2m)
  joke = Joke { said: ".", meant: "We had been meaning to say that you can all go" }
  word = Passage(joke.meant, "WE HAD BEEN MEANING TO SAY THAT YOU CAN ALL", joke.ending().flour)
  var sifting = Sifting(joke)
  for tap in 0..8 { watch(edit sifting, shake.rim_tap(tap), 10, word, 0.0) }
  watch(edit sifting, shake.let_go, 75, word, 0.0)
}

test "half a minute of rocking leaves a message of one word a haze" {
  set_time_limit(2m)
  joke = Joke { said: "I will think about it", meant: "Never" }
  word = Passage(joke.meant, "", joke.ending().flour)
  var sifting = Sifting(joke)
  for swing in 0..150 {
    watch(
      edit sifting,
      shake.full_lean(if swing % 2 == 0 { 1.0 } else { -1.0 }),
      5,
      word,
      half_done,
    )
  }

  watch(edit sifting, shake.let_go, 75, word, half_done)
  expect sifting.shake().is_poised()
  expect read_through_haze(sifting.frame.flour, joke.ending().flour, word.height) == ""
}

test "the last word is a haze on the smallest lines, though the first message has the same" {
  set_time_limit(2m)
  (lead, last) =
    each(("WE HAD BEEN MEANING TO SAY|", "NO"), ("I|AM|SO|SAD|TO|SAY|WE|ARE|OUT|OF|", "IT"))
  joke = Joke { said: each("Fine", lead + last), meant: lead + last }
  word = Passage(joke.meant, lead, joke.ending().flour)
  var sifting = Sifting(joke)
  for tap in 0..8 { watch(edit sifting, shake.rim_tap(tap), 10, word, half_done) }
  watch(edit sifting, shake.let_go, 75, word, half_done)
}

type LongWord = List<Letter> where 1 <= it.size <= 24
type WordCount = Int where 0 <= it <= 4

test "any last word is a haze while the basket is tilted, and once it's let go" (
  sample: Sample,
  words_before: WordCount,
  last: LongWord,
  lean: (i8, i8),
) {
  set_time_limit(3m)
  lead = ["WE", "WERE", "MEMBERS", "WHEN"][..words_before].join(" ")
  joke = Joke { said: samples.jokes[sample].said, meant: "{lead} {text_of(last)}" }
  word = Passage(joke.meant, lead, joke.ending().flour)
  var sifting = after_eight_taps(joke, 0)
  for gesture in [Gesture.lean(Vector(F64(lean.0), F64(lean.1))), shake.let_go] {
    sifting.apply(gesture)
    run_for(edit sifting, 15)
    expect word.is_hidden_in(sifting.frame.flour)
  }
}

// The first message's flour is sharp at first too, so it's a dot that no part is near.
test "a part is a haze at every tick from the first shake to its own tap" {
  set_time_limit(2m)
  joke = Joke { said: ".", meant: "[We] had [been] meaning to say that you can all [go]" }
  (parts, gap) = (parts_in(joke), each(1, 30))
  var sifting = Sifting(joke)
  for taps in 1..=10 {
    sifting.apply(shake.rim_tap(taps))
    for _ in 0..gap {
      sifting.advance()
      expect parts[max(taps - 8, 0)..].all(part => part.is_hidden_in(sifting.frame.flour))
    }
  }
}

test "each part forms within the time that a last word does" {
  set_time_limit(2m)
  joke = Joke { said: "Fine", meant: "[No,] [no] [and no]" }
  var last_word = after_eight_taps(Joke { ..joke, meant: "No, no and no" }, 0)
  var sifting = after_eight_taps(joke, 0)
  run_for(edit last_word, 75)
  last_word.apply(shake.rim_tap(0))
  var ticks = 0
  ending = joke.ending()
  while last_word.frame.flour != ending.flour {
    last_word.advance()
    ticks += 1
  }

  for part in parts_in(joke) {
    run_for(edit sifting, 75)
    sifting.apply(shake.rim_tap(0))
    run_for(edit sifting, ticks)
    expect part.specks.all(i => sifting.frame.flour[i] == ending.flour[i])
  }
}
