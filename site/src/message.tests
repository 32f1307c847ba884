test "a message is spelled in capitals, with single spaces" {
  expect spelled("  no   trouble\tat all… ") == "NO TROUBLE AT ALL..."
  expect spelled("de\u{301}ja\u{300} vu, Straße") == "DÉJÀ VU, STRASSE"
  expect problem_with("de\u{301}ja\u{300} vu, Straße") is none
}

test "an empty message is a problem, and trails off" {
  expect problem_with(" \u{a0} ") == :empty
  expect spelled("") == "..."
}

test "fifty characters fit, and one more doesn't" {
  expect problem_with("é".repeat(50)) is none
  expect problem_with("é".repeat(51)) == :too_long(1)
  expect spelled("é".repeat(51)) == "É".repeat(50)
}

test "each character that can't be written is named once" {
  expect problem_with("ok 🙂 ok 🙂 好") == :unwritable("🙂好")
  expect spelled("ok 🙂 ok 🙂 好") == "OK OK"
}

test "nothing is left out unless a problem is reported" (typed: Text) {
  expect problem_with(typed) is not none or spelled(typed) == tidied(typed)
  expect problem_with(spelled(typed)) is none
}

test "a letter with two accents on top is named, since they'd be drawn over each other" {
  expect problem_with("Hết tiền") == :unwritable("ẾỀ")
}

test "a character that doesn't show in the field is no problem" {
  // A soft hyphen, a zero-width space, a mark of direction, an emoji's leftover and a BOM.
  unseen = each("\u{ad}", "\u{200b}", "\u{200e}", "\u{fe0f}", "\u{feff}")
  typed = "{unseen}No trou{unseen}ble {unseen}"
  expect problem_with(typed) is none and spelled(typed) == "NO TROUBLE"
  expect problem_with(unseen) == :empty
}
