import ./fixtures { Letter, text_of }
import ./point { Point }

test "a message is broken between its words, to fill a wide basket" {
  expect Lettering("No trouble at all").lines == ["NO", "TROUBLE", "AT ALL"]
  expect Lettering("This took three days").lines == ["THIS TOOK", "THREE DAYS"]
  expect Lettering("I do").lines == ["I DO"]
}

test "a word that's too wide is broken at its own punctuation, or else in the middle" {
  expect Lettering("great-great-great-grandmother").lines == ["GREAT-GREAT-", "GREAT-GRANDMOTHER"]
  expect Lettering("Antidisestablishmentarianism").lines == ["ANTIDISESTABLI-", "SHMENTARIANISM"]
}

test "grains are shared evenly along the strokes, in the order that they're drawn" {
  // At the largest scale a T is 238 wide and 340 tall, so its bar gets 7 of 17 grains.
  places = Lettering("T").places(17, 0.0).map(place => place.rounded())
  expect places[..7] == List.filled_by(7, i => Point { x: 898 + 34 * i, y: 530 })
  expect places[7..] == List.filled_by(10, i => Point { x: 1000, y: 547 + 34 * i })
}

// Where each part's grains begin and end, in thousandths of them all.
fn shares(typed: Str) -> List<(F64, F64)> {
  Lettering(typed).parts.map(part => ((1000.0 * part.from).round(), (1000.0 * part.to).round()))
}

test "the last word gets its share of the grains" {
  expect shares("TTT T") == [(750.0, 1000.0)]
  expect shares("TTT") == [(0.0, 1000.0)]
}

test "each part in brackets gets its share of the grains, and then the last word doesn't wait" {
  expect shares("[T]T[T T] [T]TT T") == [(0.0, 125.0), (250.0, 500.0), (500.0, 625.0)]
}

test "the hyphen of a broken word waits with the letter before it" {
  // The word is broken after 15 letters. A T has 17 units of line, and a hyphen has 3.8.
  half = "T".repeat(15)
  expect shares("[{half}]{half}") == [(0.0, 504.0)]
  expect shares("{half}[{half}]") == [(504.0, 1000.0)]
}

test "any message lies inside the rim, with none of its letters lost" (words: List<Text>) {
  expect_to_fit(words.join(" "))
}

test "the widest and the tallest messages lie inside the rim, with no letter lost" {
  expect_to_fit(each("W".repeat(50), "ŒŒŒŒŒŒŒŒŒ ".repeat(5), "ÅÇ ".repeat(16), "Å", ".", "_ _ _"))
}

test "a long run of any two characters lies inside the rim, with none lost" {
  signs = ["W", "É", "8", "-", "—", ".", "%"].list()
  expect_to_fit("{signs[each(0..7)].repeat(3)}{signs[each(0..7)]}".repeat(13))
}

test "an accent in a corner stays off the rim" { expect_to_fit("aaé aa") }

fn expect_to_fit(typed: Str) {
  lettering = Lettering(typed)
  var rest = message.spelled(typed)
  for line in lettering.lines {
    // A line may add a hyphen, but only in the middle of a word.
    own = if rest.starts_with(line) { line[..] } else { line.strip_suffix("-") else line[..] }
    expect rest.starts_with(own)
    expect own == line or (rest.size > own.size and rest[own.size] != ' ')
    rest = rest[own.size..].trim()
  }

  expect rest.is_empty()
  expect lettering.places(300, 1.0).all(place => basket.outness(place) < 0.97)

  // On a poster of 720 pixels, that's letters 21 pixels tall. Only bars can ask for less.
  is_refused = typed.has('|') and message.problem_with_meant(typed) is not none
  expect lettering.scale >= 6.0 or is_refused
}

type Length = Int where 1 <= it <= 50

test "the only gaps are those that were typed, and a word that's broken has a hyphen" (
  runs: List<(Letter, Length, Bool)>,
) {
  var typed = ""
  for (letter, length, ends_word) in runs {
    typed.add(text_of([letter]).repeat(length))
    if ends_word { typed.add(" ") }
  }

  rejoined = Lettering(typed).lines.join("\n").replace("-\n", "").replace("\n", " ")
  expect rejoined == message.spelled(typed)
  expect_to_fit(typed)
}

test "lines that are broken with bars are kept, however the page would have wrapped them" {
  expect Lettering("No trouble|at all").lines == ["NO TROUBLE", "AT ALL"]
  expect Lettering("I|do").lines == ["I", "DO"]
  expect Lettering("We had been meaning to say|no").lines == ["WE HAD BEEN MEANING TO SAY", "NO"]
  expect Lettering("Immunoelectrophoretically|Us").lines == ["IMMUNOELECTROPHORETICALLY", "US"]
}

test "bars where the page breaks the lines anyway change nothing, nor do bars at the ends" {
  (typed, plain) = each(
    ("This took | three days", "This took three days"),
    ("This took||three days", "This took three days"),
    ("|This took|three days|", "This took three days"),
    ("|No trouble at all|", "No trouble at all"),
    ("Antidisestablishmentarianism|", "Antidisestablishmentarianism"),
  )
  expect Lettering(typed) == Lettering(plain)
}

type Word = List<Letter> where 1 <= it.size <= 7
type Words = List<Word> where 1 <= it.size <= 6

test "any words are laid out the same with bars where the page would break their lines" (
  words: Words,
) {
  plain = Lettering(words.map(word => text_of(word)).join(" "))
  expect Lettering(plain.lines.join("|")) == plain
}

test "the last word is what comes after a bar, with any punctuation on later lines" {
  expect shares("TTT|T") == [(750.0, 1000.0)]
  expect shares("T|TT|-") == [(310.0, 1000.0)]
}

test "lines are refused just when they'd be too small, however many or long they are" {
  (letter, count) = (each("I", "W", "Å"), each(2, 3, 6, 11, 12, 25))
  for length in 1..=50 - 2 * (count - 1) {
    typed = letter.repeat(length) + "|{letter}".repeat(count - 1)
    expect_to_fit(typed)
    expect Lettering(typed).lines.size == count
    expect message.problem_with(typed)
      == if Lettering(typed).scale < 6.0 { some(message.Problem.too_small) } else { none }
  }
}
