// Turns what someone typed into words that the basket can spell.
import unicode
import ./alphabet

// With more than this, there are too few grains to a letter.
pub const most_characters = 50

pub type Problem = empty | too_long(extra: Int) | unwritable(characters: Text)

// What can be seen of the message, in capitals, with single spaces.
fn tidied(typed: Str) -> Text {
  var visible = ""
  for letter in typed.chars {
    if not unicode.is_default_ignorable(letter) { visible.push_char(letter) }
  }

  capitals = unicode.nfc(unicode.upper(visible.replace("…", "...")))
  unicode.words(capitals).join(" ")
}

// Why the basket couldn't show this just as it was typed, if there's a reason.
pub fn problem_with(typed: Str) -> Problem? {
  text = tidied(typed)
  if text.is_empty() { return :empty }

  var unwritable = ""
  for letter in text.chars {
    if not alphabet.can_write(letter) and not unwritable.contains("{letter}") {
      unwritable.push_char(letter)
    }
  }

  if not unwritable.is_empty() { return :unwritable(unwritable) }
  extra = text.char_count() - most_characters
  if extra > 0 { :too_long(extra) } else { none }
}

// As much of the message as the basket can spell. When that's nothing, it trails off.
pub fn spelled(typed: Str) -> Text {
  var kept = ""
  for letter in tidied(typed).chars {
    if kept.char_count() == most_characters { break }
    if alphabet.can_write(letter) { kept.push_char(letter) }
  }

  if kept.is_blank() { "..." } else { tidied(kept) }
}
