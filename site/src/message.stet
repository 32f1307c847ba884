// Turns what someone typed into words that the basket can spell.
import unicode
import ./alphabet { is_letter_or_digit }
import ./layout

// With more than this, there are too few grains to a letter.
pub const most_characters = 50

pub const most_parts = 3

// How many parts of a message wait, each for a tap of its own.
pub type PartCount = Int where 1 <= it <= most_parts

pub type Problem =
  | empty
  | too_long(extra: Int)
  | unwritable(characters: Text)
  | too_small
  | bad_brackets
  | too_many_parts

// A run of the characters that are spelled. Spaces aren't counted, and `to` is just past the end.
pub data Span { from: Int, to: Int }

// What can be seen of the message, in capitals, with single spaces. A bar counts as a space.
fn tidied(typed: Str) -> Text { tidied_lines(typed).join(" ") }

// The same, cut at its bars, with no line that's empty.
fn tidied_lines(typed: Str) -> List<Text> {
  var visible = ""
  for letter in typed.chars {
    if not unicode.is_default_ignorable(letter) { visible.push_char(letter) }
  }

  capitals = unicode.nfc(unicode.upper(visible.replace("…", "...")))
  lines = capitals.split('|').list().map(line => unicode.words(line).join(" "))
  lines.filter(line => not line.is_empty())
}

// Why the basket couldn't show this just as it was typed, if there's a reason.
pub fn problem_with(typed: Str) -> Problem? {
  text = tidied(typed)
  if text.is_empty() { return :empty }

  var unwritable = ""
  for letter in text.chars {
    if not alphabet.can_write(letter) and not unwritable.contains("{letter}") {
      unwritable.push_char(letter)
    }
  }

  if not unwritable.is_empty() { return :unwritable(unwritable) }
  extra = text.char_count() - most_characters
  if extra > 0 { return :too_long(extra) }
  lines = tidied_lines(typed)
  if lines.size > 1 and layout.is_too_small(lines) { :too_small } else { none }
}

// The same for the second message, which may have brackets.
pub fn problem_with_meant(typed: Str) -> Problem? {
  if problem_with(without_brackets(typed)) is some(problem) { return problem }
  pairs = pairs_in(typed) else return :bad_brackets
  if pairs.size > most_parts { :too_many_parts } else { none }
}

pub type Waiting = in_brackets(spans: List<Span>) | last_word

// Without brackets, the one part is the last word.
pub fn what_waits(typed: Str) -> Waiting {
  spans = bracketed(typed)
  if spans.is_empty() { :last_word } else { :in_brackets(spans) }
}

pub fn Waiting.part_count(self) -> PartCount {
  match self {
    :in_brackets(spans) => spans.size
    :last_word => 1
  }
}

// Where each part is in the message, as it's spelled.
pub fn Waiting.spans_in(self, text: Str) -> List<Span> {
  match self {
    :in_brackets(spans) => spans
    :last_word => [last_word_in(text)]
  }
}

// Punctuation that stands alone, such as a smiley, goes with the word before it. A message of one
// word has all of its punctuation.
fn last_word_in(text: Str) -> Span {
  words = text.words().list()
  from = words.find_last_where(is_word) else 0
  lead = if words[..from].any(is_word) { words[..from].join("") } else { "" }
  Span { from: lead.char_count(), to: words.join("").char_count() }
}

fn is_word(text: Str) -> Bool { text.chars.any(is_letter_or_digit) }

// What's inside each pair of brackets, in reading order. A message with a problem has none.
fn bracketed(typed: Str) -> List<Span> {
  if not has_brackets(typed) or problem_with_meant(typed) is not none { return [] }
  pairs_in(typed) else panic("bad brackets are a problem")
}

pub fn has_brackets(typed: Str) -> Bool { typed.has('[') or typed.has(']') }

fn without_brackets(typed: Str) -> Text { typed.replace("[", "").replace("]", "") }

// This is none unless the brackets go in pairs, one after another, with something inside.
fn pairs_in(typed: Str) -> List<Span>? {
  var pairs = List<Span>(), opened_at: Int? = none, count = 0
  for letter in tidied(typed).chars {
    match letter {
      '[' => {
        if opened_at is not none { return none }
        opened_at = count
      }
      ']' => {
        from = try opened_at.take()
        if from == count { return none }
        pairs.push(Span { from, to: count })
      }
      // An accent that a bracket has parted from its letter isn't one more character.
      else => if letter != ' ' and alphabet.can_write(letter) { count += 1 }
    }
  }

  if opened_at is none { pairs } else { none }
}

// As much of the message as the basket can spell. When that's nothing, it trails off.
pub fn spelled(typed: Str) -> Text { spelled_lines(typed).join(" ") }

// The same, cut at its bars. It's all one line unless there's a bar between two of its characters.
pub fn spelled_lines(typed: Str) -> List<Text> {
  var kept = ""
  for letter in tidied_lines(without_brackets(typed)).join("|").chars {
    if kept.char_count() == most_characters { break }
    if letter == '|' or alphabet.can_write(letter) { kept.push_char(letter) }
  }

  lines = tidied_lines(kept)
  if lines.is_empty() { ["..."] } else { lines }
}
