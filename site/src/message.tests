test "a message is spelled in capitals, with single spaces" {
  expect spelled("  no   trouble\tat all… ") == "NO TROUBLE AT ALL..."
  expect spelled("de\u{301}ja\u{300} vu, Straße") == "DÉJÀ VU, STRASSE"
  expect problem_with("de\u{301}ja\u{300} vu, Straße") is none
}

test "an empty message is a problem, and trails off" {
  expect problem_with(" \u{a0} ") == :empty
  expect spelled("") == "..."
}

test "fifty characters fit, and one more doesn't" {
  expect problem_with("é".repeat(50)) is none
  expect problem_with("é".repeat(51)) == :too_long(1)
  expect spelled("é".repeat(51)) == "É".repeat(50)
}

test "each character that can't be written is named once" {
  expect problem_with("ok 🙂 ok 🙂 好") == :unwritable("🙂好")
  expect spelled("ok 🙂 ok 🙂 好") == "OK OK"
}

test "nothing is left out unless a problem is reported" (typed: Text) {
  expect problem_with(typed) is not none or spelled(typed) == tidied(typed)
  expect problem_with(spelled(typed)) is none
}

test "a letter with two accents on top is named, since they'd be drawn over each other" {
  expect problem_with("Hết tiền") == :unwritable("ẾỀ")
}

test "a character that doesn't show in the field is no problem" {
  // A soft hyphen, a zero-width space, a mark of direction, an emoji's leftover and a BOM.
  unseen = each("\u{ad}", "\u{200b}", "\u{200e}", "\u{fe0f}", "\u{feff}")
  typed = "{unseen}No trou{unseen}ble {unseen}"
  expect problem_with(typed) is none and spelled(typed) == "NO TROUBLE"
  expect problem_with(unseen) == :empty
}

// What each part spells, without its spaces.
fn parts_of(typed: Str) -> List<Text> {
  letters = spelled(typed).replace(" ", "").chars.list().map(letter => "{letter}")
  bracketed(typed).map(span => letters[span.from..span.to].join(""))
}

test "a part is just what's inside its brackets" {
  expect parts_of("You will [not] be missed") == ["NOT"]
  expect parts_of("You were [un]helpful!") == ["UN"]
  expect parts_of("I am away [that day,] [whichever it is]") == ["THATDAY,", "WHICHEVERITIS"]
  expect parts_of("[a][b][c]") == ["A", "B", "C"] and part_count("[a][b][c]") == 3
  expect parts_of("No brackets").is_empty() and part_count("No brackets") == 1
}

test "that's so after a character that's spelled as several, as one with another, or as none" {
  expect parts_of("Straße… [ de\u{301}ja\u{300} ] v\u{ad}u [ß]") == ["DÉJÀ", "SS"]
  expect parts_of("caf[e]\u{301} [au] lait") == ["É", "AU"]
  expect spelled("caf[e]\u{301} [au] lait") == "CAFÉ AU LAIT"
}

test "brackets go in pairs, one after another, with something inside" {
  typed = each(
    "This [took",
    "This] took",
    "]This[",
    "[a [b] c]",
    "This [ ] took",
    "This [\u{ad}] took",
    "cafe[\u{301}]",
    "[a] [b] [c] [d] [e",
  )
  expect problem_with_meant(typed) == :bad_brackets and bracketed(typed).is_empty()
}

test "three pairs fit, and one more doesn't" {
  expect problem_with_meant("[a] [b] [c]") is none
  expect problem_with_meant("[a] [b] [c] [d]") == :too_many_parts
}

test "the other problems come first, and are judged without the brackets" {
  expect problem_with_meant("[{"a".repeat(50)}]") is none
  expect problem_with_meant("[{"a".repeat(51)}") == :too_long(1)
  expect problem_with_meant("[]") == :empty
  expect problem_with_meant("Lunch [🙂") == :unwritable("🙂")
  expect problem_with("[Fine]") == :unwritable("[]")
}

test "spaces on both sides of a bracket don't push out the fiftieth character" {
  typed = "a [ b ] {"c".repeat(46)}"
  expect problem_with_meant(typed) is none and spelled(typed) == "A B {"C".repeat(46)}"
}

type Key = Int where 0 <= it < 7
type Keys = List<Key> where it.size <= 6
type Pairs = List<(Keys, Keys)> where 1 <= it.size <= 3

fn typing(keys: [Key]) -> Text {
  keys.map(key => ["a", "B", " ", "ß", "…", "é", "\u{ad}"][key]).join("")
}

test "up to three pairs mark what's typed in them, and change nothing that's spelled" (
  pairs: Pairs,
) {
  typed = pairs.map(((before, inside)) => "{typing(before)}[{typing(inside)}]").join("")
  plain = pairs.map(((before, inside)) => typing(before) + typing(inside)).join("")
  insides = pairs.map(((_, inside)) => tidied(typing(inside)).replace(" ", ""))
  expect spelled(typed) == spelled(plain)
  if problem_with(plain) is some(problem) {
    expect problem_with_meant(typed) == problem
  } else if insides.any(inside => inside.is_empty()) {
    expect problem_with_meant(typed) == :bad_brackets
  } else {
    expect problem_with_meant(typed) is none and parts_of(typed) == insides
  }
}
