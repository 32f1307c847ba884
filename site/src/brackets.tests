// What's in the basket while parts wait, and as each is uncovered.
import unicode
import ./basket
import ./frame { Frame, flour_count }
import ./joke { Joke }
import ./passage { Passage }
import ./point { Point }
import ./samples
import ./shake
import ./sifting { Sifting }

fn without_brackets(meant: Str) -> Text { meant.replace("[", "").replace("]", "") }

// Each pair's letters, found without the page's own reading of brackets.
fn parts_in(joke: Joke) -> List<Passage> {
  (plain, ending) = (without_brackets(joke.meant), joke.ending().flour)
  var parts = List<Passage>()
  for at, byte in joke.meant.bytes {
    if byte != '[' { continue }
    lead = unicode.upper(without_brackets(joke.meant[..at]))
    parts.push(Passage(plain, lead, ending, own: unicode.upper(joke.meant[at + 1..].cut(']').0)))
  }

  parts
}

fn wait(edit sifting: Sifting, ticks: Int) {
  for _ in 0..ticks { sifting.advance() }
}

fn rock(edit sifting: Sifting, swings: Int) {
  for swing in 0..swings {
    sifting.apply(shake.full_lean(if swing % 2 == 0 { 1.0 } else { -1.0 }))
    wait(edit sifting, 5)
  }

  sifting.apply(shake.let_go)
}

// The waiting parts are a haze under crumbs, and all the other letters are whole and untouched.
fn expect_pause(shown: Frame, ending: Frame, waiting: [Passage]) {
  held = Set.of(waiting.flat_map(part => part.specks))
  caught = List.filled_by(flour_count, i => Int(i)).filter(i => not held.has(i))
  expect caught.all(i => shown.flour[i] == ending.flour[i])
  expect waiting.all(part => part.is_hidden_in(shown.flour))

  // A crumb is drawn up to 12 across or down from its place.
  crumbs = shown.crumbs.filter(crumb => crumb.y < basket.lowest)
  expect crumbs.size == 170 * waiting.size
  expect not crumbs.any(crumb => caught.any(i => shown.flour[i].is_near(crumb, 12)))
  for part in waiting {
    reach = part.height.to_int_clamped()
    expect crumbs.count(crumb => part.places.any(place => place.is_near(crumb, reach))) >= 170
  }
}

type Gap = Int where 0 <= it <= 12
type Swings = Int where 0 <= it <= 6

// Eight taps so many ticks apart, and then for each part some rocking, three seconds and a tap. The
// brackets say what should wait, and unless they're typed, the basket isn't told of them.
fn expect_each_beat(joke: Joke, gap: Gap, swings: Swings, are_brackets_typed: Bool = true) {
  plain = Joke { ..joke, meant: without_brackets(joke.meant) }
  (parts, ending) = (parts_in(joke), plain.ending())
  var sifting = Sifting(if are_brackets_typed { joke } else { plain })
  expect sifting.frame == plain.opening()
  for tap in 0..8 {
    wait(edit sifting, gap)
    sifting.apply(shake.rim_tap(tap))
  }

  for uncovered in 0..parts.size {
    rock(edit sifting, swings)
    wait(edit sifting, 75)
    expect_pause(sifting.frame, ending, parts[uncovered..])
    sifting.apply(shake.rim_tap(uncovered))
  }

  wait(edit sifting, 75)
  expect sifting.stage == :clear and sifting.frame == ending
}

test "a part waits under crumbs that keep off the other letters, even in the tightest places" {
  set_time_limit(3m)
  meant = each(
    "You were [un]helpful!",
    "[Not a chance]",
    "[a][b][c]",
    "[I] quit[.]",
    "We had been mean[i]ng to say that[,] you can [a]ll go",
    "ÉÉÉÉÉÉÉ ÉÉÉ[ÉÉ]ÉÉÉ ÅÅÅÅÅÅÅÅ ÅÅÅ[ÅÅ]ÅÅÅ ÂÂÂÂÂÂÂ",
    "ÇÇÇÇÇÇÇ ÇÇÇ[ÇÇ]ÇÇÇ ÇÇÇÇÇÇÇÇ ÇÇÇ[ÇÇ]ÇÇÇ ÇÇÇÇÇÇÇ",
    "WWWWWWWWWWWWWH[.]H WWWWWWH[']HWWWWWW WWWWWWH[I]HWWWWWW",
    "Ask me again|and [I move to|New Zealand]",
    // These two are about as small as lines may be.
    "HHHHHHHH[.]HHHHHHH[']HHHHHHHHHH|ÅÅ[I]ÅÅ",
    "Ç|[I]|Å|[I|Å]|Å|Ç|H[.]H|Å|I|I",
  )
  (gap, swings) = each((0, 0), (10, 0), (3, 5))
  expect_each_beat(Joke { said: "No trouble at all", meant }, gap, swings)
}

test "so does the last word of a message without brackets, however quick the taps" {
  set_time_limit(3m)
  (said, meant) = each(
    ("Thanks for the feedback", "I have read all of it and I will change [nothing]"),
    ("No trouble at all", "This took three [days]"),
    ("No trouble at all", "You owe me [lunch]"),
    ("No trouble at all", "[Never]"),
    ("No trouble at all", "I [quit :)]"),
  )
  expect_each_beat(Joke { said, meant }, each(0, 10), 0, are_brackets_typed: false)
}

type Letter = u8 where 'A' <= it <= 'Z'
type Letters = List<Letter> where 1 <= it.size <= 4
type Lead = List<Letter> where it.size <= 3
type Sample = Int where 0 <= it < 9

// Letters outside brackets, and then one or two words inside. Either may start a new word.
data Pair { outside: Lead, is_apart: Bool, inside: Letters, second_word: Lead, ends_word: Bool }
type Pairs = List<Pair> where 1 <= it.size <= 3

fn text_of(letters: [Letter]) -> Text { letters.map(letter => "{Char(letter)}").join("") }

// No word is long enough to be broken, since a Passage doesn't allow for the hyphen.
fn typed(pairs: [Pair], tail: [Letter]) -> Text {
  var text = ""
  for i, pair in pairs {
    text.add(text_of(pair.outside) + if pair.is_apart or i == 1 { " " } else { "" })
    text.add("[{"{text_of(pair.inside)} {text_of(pair.second_word)}".trim()}]")
    if pair.ends_word { text.add(" ") }
  }

  text + text_of(tail)
}

test "any parts wait for their own taps, and the poster opens and ends as it would without them" (
  sample: Sample,
  pairs: Pairs,
  tail: Lead,
  gap: Gap,
  swings: Swings,
) {
  set_time_limit(3m)
  expect_each_beat(
    Joke { said: samples.jokes[sample].said, meant: typed(pairs, tail) },
    gap,
    swings,
  )
}

type Word = List<Letter> where 1 <= it.size <= 7
type Words = List<Word> where it.size <= 4
type Sign = Int where 0 <= it < 4

test "any last word waits in the same way, however the basket is shaken" (
  sample: Sample,
  lead: Words,
  has_bar: Bool,
  last: Word,
  sign: Sign,
  gap: Gap,
  swings: Swings,
) {
  set_time_limit(3m)
  words = lead.map(word => text_of(word))
  before = if has_bar { words.map(word => "{word}|") } else { words.map(word => "{word} ") }
  meant = "{before.join("")}[{text_of(last)}{["", ".", "?!", " :)"][sign]}]"
  joke = Joke { said: samples.jokes[sample].said, meant }
  expect_each_beat(joke, gap, swings, are_brackets_typed: false)
}

fn spread(lengths: [Int]) -> Int { (lengths.max() else 0) - (lengths.min() else 0) }

fn crumbs_in_pause(meant: Str) -> List<Point> {
  var sifting = Sifting(Joke { said: "Fine", meant })
  for tap in 0..8 { sifting.apply(shake.rim_tap(tap)) }
  wait(edit sifting, 75)
  sifting.frame.crumbs.filter(crumb => crumb.y < basket.lowest)
}

test "the crumbs on a narrow part lie in a round patch, and not in its shape" {
  crumbs = crumbs_in_pause(each("[I]", "H[I]M", "No[!]", "So [1] go", "a[-]b"))
  (width, height) = (spread(crumbs.map(crumb => crumb.x)), spread(crumbs.map(crumb => crumb.y)))
  expect 0.8 < F64(width) / F64(height) < 1.5
}

test "the crumbs lie just the same if a part's letters are in another order" {
  expect crumbs_in_pause("We [will] go [on]ce") == crumbs_in_pause("We [liwl] go [no]ce")
}

test "a short first message doesn't draw the haze over the letters between two parts" {
  joke = Joke {
    said: each(".", "I", "No"),
    meant: "[We had been meaning to say] that [you can all go]",
  }

  var sifting = Sifting(joke)
  for tap in 0..8 { sifting.apply(shake.rim_tap(tap)) }
  wait(edit sifting, 75)
  ending = joke.ending().flour
  word = Passage(without_brackets(joke.meant), "WE HAD BEEN MEANING TO SAY", ending, own: "THAT")

  // The strokes have over five times as much of their own flour as of the haze.
  flour = sifting.frame.flour.count(speck => word.places.any(place => place.is_near(speck, 5)))
  expect 5 * (flour - word.specks.size) < word.specks.size
}

// The first message's flour is sharp at first too, so it's a dot that no part is near.
test "a part is a haze at every tick from the first shake to its own tap" {
  set_time_limit(2m)
  joke = Joke { said: ".", meant: "[We] had [been] meaning to say that you can all [go]" }
  (parts, gap) = (parts_in(joke), each(1, 30))
  var sifting = Sifting(joke)
  for taps in 1..=10 {
    sifting.apply(shake.rim_tap(taps))
    for _ in 0..gap {
      sifting.advance()
      expect parts[max(taps - 8, 0)..].all(part => part.is_hidden_in(sifting.frame.flour))
    }
  }
}

test "each part forms within the time that a last word does" {
  set_time_limit(2m)
  joke = Joke { said: "Fine", meant: "[No,] [no] [and no]" }
  var last_word = Sifting(Joke { ..joke, meant: "No, no and no" }), sifting = Sifting(joke)
  for tap in 0..8 {
    last_word.apply(shake.rim_tap(tap))
    sifting.apply(shake.rim_tap(tap))
  }

  wait(edit last_word, 75)
  last_word.apply(shake.rim_tap(0))
  var ticks = 0
  ending = joke.ending()
  while last_word.frame.flour != ending.flour {
    last_word.advance()
    ticks += 1
  }

  for part in parts_in(joke) {
    wait(edit sifting, 75)
    sifting.apply(shake.rim_tap(0))
    wait(edit sifting, ticks)
    expect part.specks.all(i => sifting.frame.flour[i] == ending.flour[i])
  }
}
