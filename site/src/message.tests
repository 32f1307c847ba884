test "a message is spelled in capitals, with single spaces" {
  expect spelled("  no   trouble\tat all… ") == "NO TROUBLE AT ALL..."
  expect spelled("de\u{301}ja\u{300} vu, Straße") == "DÉJÀ VU, STRASSE"
  expect problem_with("de\u{301}ja\u{300} vu, Straße") is none
}

test "an empty message is a problem, and trails off" {
  expect problem_with(" \u{a0} ") == :empty
  expect spelled("") == "..."
}

test "fifty characters fit, and one more doesn't" {
  expect problem_with("é".repeat(50)) is none
  expect problem_with("é".repeat(51)) == :too_long(1)
  expect spelled("é".repeat(51)) == "É".repeat(50)
}

test "each character that can't be written is named once" {
  expect problem_with("ok 🙂 ok 🙂 好") == :unwritable("🙂好")
  expect spelled("ok 🙂 ok 🙂 好") == "OK OK"
}

test "nothing is left out unless a problem is reported" (typed: Text) {
  expect problem_with(typed) is not none or spelled(typed) == tidied(typed)
  expect problem_with(spelled(typed)) is none
}

test "a letter with two accents on top is named, since they'd be drawn over each other" {
  expect problem_with("Hết tiền") == :unwritable("ẾỀ")
}

test "a character that doesn't show in the field is no problem" {
  // A soft hyphen, a zero-width space, a mark of direction, an emoji's leftover and a BOM.
  unseen = each("\u{ad}", "\u{200b}", "\u{200e}", "\u{fe0f}", "\u{feff}")
  typed = "{unseen}No trou{unseen}ble {unseen}"
  expect problem_with(typed) is none and spelled(typed) == "NO TROUBLE"
  expect problem_with(unseen) == :empty
}

// What each part spells, without its spaces.
fn parts_of(typed: Str) -> List<Text> {
  letters = spelled(typed).replace(" ", "").chars.list().map(letter => "{letter}")
  bracketed(typed).map(span => letters[span.from..span.to].join(""))
}

test "a part is just what's inside its brackets" {
  expect parts_of("You will [not] be missed") == ["NOT"]
  expect parts_of("You were [un]helpful!") == ["UN"]
  expect parts_of("I am away [that day,] [whichever it is]") == ["THATDAY,", "WHICHEVERITIS"]
  expect parts_of("[a][b][c]") == ["A", "B", "C"] and what_waits("[a][b][c]").part_count() == 3
  expect parts_of("No brackets").is_empty() and what_waits("No brackets").part_count() == 1
}

test "a part keeps its place after characters that are spelled as more, as fewer or as none" {
  expect parts_of("Straße… [ de\u{301}ja\u{300} ] v\u{ad}u [ß]") == ["DÉJÀ", "SS"]
  expect parts_of("caf[e]\u{301} [au] lait") == ["É", "AU"]
  expect spelled("caf[e]\u{301} [au] lait") == "CAFÉ AU LAIT"
}

test "brackets go in pairs, one after another, with something inside" {
  typed = each(
    "This [took",
    "This] took",
    "]This[",
    "[a [b] c]",
    "This [ ] took",
    "This [\u{ad}] took",
    "cafe[\u{301}]",
    "[a] [b] [c] [d] [e",
  )
  expect problem_with_meant(typed) == :bad_brackets and bracketed(typed).is_empty()
}

test "three pairs fit, and one more doesn't" {
  expect problem_with_meant("[a] [b] [c]") is none
  expect problem_with_meant("[a] [b] [c] [d]") == :too_many_parts
}

test "the other problems come first, and are judged without the brackets" {
  expect problem_with_meant("[{"a".repeat(50)}]") is none
  expect problem_with_meant("[{"a".repeat(51)}") == :too_long(1)
  expect problem_with_meant("[]") == :empty
  expect problem_with_meant("Lunch [🙂") == :unwritable("🙂")
  expect problem_with("[Fine]") == :unwritable("[]")
}

test "spaces on both sides of a bracket don't push out the fiftieth character" {
  typed = "a [ b ] {"c".repeat(46)}"
  expect problem_with_meant(typed) is none and spelled(typed) == "A B {"C".repeat(46)}"
}

type Key = Int where 0 <= it < 7
type Keys = List<Key> where it.size <= 6
type Pairs = List<(Keys, Keys)> where 1 <= it.size <= 3

fn typing(keys: [Key]) -> Text {
  keys.map(key => ["a", "B", " ", "ß", "…", "é", "\u{ad}"][key]).join("")
}

test "up to three pairs mark what's typed in them, and change nothing that's spelled" (
  pairs: Pairs,
) {
  typed = pairs.map(((before, inside)) => "{typing(before)}[{typing(inside)}]").join("")
  plain = pairs.map(((before, inside)) => typing(before) + typing(inside)).join("")
  insides = pairs.map(((_, inside)) => tidied(typing(inside)).replace(" ", ""))
  expect spelled(typed) == spelled(plain)
  if problem_with(plain) is some(problem) {
    expect problem_with_meant(typed) == problem
  } else if insides.any(inside => inside.is_empty()) {
    expect problem_with_meant(typed) == :bad_brackets
  } else {
    expect problem_with_meant(typed) is none and parts_of(typed) == insides
  }
}

test "a run of bars and spaces is one break, and none at either end" {
  typed = each("a b|c", "a b | c", "a b||c", "|a b| \u{ad}|\u{a0}c| |", "[|a] b[ | c|]")
  expect spelled_lines(typed) == ["A B", "C"] and spelled(typed) == "A B C"
  expect problem_with_meant(typed) is none
}

test "a bar is ignored if all that's beyond it is left out" {
  expect spelled_lines("🙂|a b|🙂") == ["A B"]
  expect spelled_lines("{"a".repeat(49)}|b") == ["A".repeat(49)]
  expect spelled_lines(each("|", "| |", "🙂|🙂")) == ["..."]
}

test "a break is one of the fifty characters, and isn't something to spell" {
  runs = List.filled(4, "E".repeat(12)).join(each("|", " || "))
  expect problem_with(runs) == :too_long(1) and problem_with("|{runs[1..]}|") is none
  expect problem_with(each("|", "| |")) == :empty
  expect problem_with_meant("This [|] took") == :bad_brackets
}

test "a part with a bar in it is one part" {
  expect parts_of("Ask me again|and [I move to|New Zealand]") == ["IMOVETONEWZEALAND"]
  expect parts_of("[a|]b|[c]|[|d]") == ["A", "C", "D"]
}

type Stroke = Int where 0 <= it < 10

// So few can't make lines that are too small.
type Strokes = List<Stroke> where it.size <= 14

test "apart from the lines, a bar is just a space" (strokes: Strokes) {
  typed =
    strokes.map(it => ["a", "ß", " ", "|", "|", "[", "]", "\u{301}", "\u{ad}", "🙂"][it]).join("")
  spaced = typed.replace("|", " ")
  expect problem_with(typed) == problem_with(spaced)
  expect problem_with_meant(typed) == problem_with_meant(spaced)
  expect spelled(typed) == spelled(spaced) and bracketed(typed) == bracketed(spaced)
}

test "a line that's too long to read is a problem, and so are too many lines" {
  expect problem_with("{"a".repeat(23)}|a") is none
  expect problem_with("{"a".repeat(24)}|a") == :too_small
  expect problem_with("a|".repeat(11)) is none
  expect problem_with("a|".repeat(12)) == :too_small
  expect problem_with("|{"a".repeat(50)}|") is none
}

test "lines that are too small are reported after the length, and before the brackets" {
  expect problem_with_meant("a|".repeat(26)) == :too_long(1)
  expect problem_with_meant("[{"a|".repeat(12)}") == :too_small
}
