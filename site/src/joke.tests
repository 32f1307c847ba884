import ./fixtures { Letter, text_of, without_brackets }
import ./letter_reader { read_letters, read_lines, thickened }
import ./point { Point }
import ./samples

fn read_ending(meant: Str) -> Text { read_letters(Joke { said: "Fine", meant }.ending().flour) }

test "each sample's crumbs read as what's said, and its flour ends up reading as what's meant" {
  joke = samples.jokes[each(0..samples.jokes.size)]

  // A crumb is drawn at least 9 wide, which closes the gaps between them.
  expect read_letters(thickened(joke.opening().crumbs, 4)) == joke.said.upper_ascii()
  expect read_letters(joke.ending().flour)
    == without_brackets(joke.meant).upper_ascii().replace("|", " ")
}

test "every letter and digit can be read, even in the longest messages" {
  message = each(
    "THE QUICK BROWN FOX JUMPS OVER THE LAZY DOG AGAIN!",
    "CALL 555-0123, OR 467-8901. ISN'T THAT EASY, BOB?",
    "NO",
    "MQQ",
    "MLL MQ BY",
  )
  expect read_ending(message) == message
}

test "the ending can be read on the fullest lines, the longest and the most" {
  meant = each(
    "EEEEEEEEEEE|EEEEEEEEEEEE|EEEEEEEEEEEE|EEEEEEEEEEEE",
    "THE QUICK BROWN FOX JUMPS|OVER THE LAZY DOG AGAIN!",
    "WE|ARE|SO|SAD|TO|SAY|WE|ARE|OUT|OF|IT",
  )
  expect message.problem_with(meant) is none
  expect read_lines(Joke { said: "Fine", meant }.ending().flour).join("|") == meant
}

test "a long word stays whole" {
  message = each(
    "DISPROPORTIONATELY",
    "INCOMPREHENSIBILITIES",
    "YOU ARE PASSIVE-AGGRESSIVE",
    "IT WAS A MISUNDERSTANDING...",
  )
  expect read_ending(message) == message
}

type Word = List<Letter> where 1 <= it.size <= 9
type Words = List<Word> where 1 <= it.size <= 5

test "any words can be read in the ending" (words: Words) {
  set_time_limit(2m)
  message = words.map(word => text_of(word)).join(" ")
  expect read_ending(message) == message
}

type Line = List<Word> where 1 <= it.size <= 2
type Lines = List<Line> where 2 <= it.size <= 5

test "letters on opposite sides of a bar never share a line, and no other break is added" (
  words: Lines,
) {
  set_time_limit(2m)
  lines = words.map(line => { line.map(word => text_of(word.first_items(4))).join(" ") })

  expect read_lines(Joke { said: "Fine", meant: lines.join("|") }.ending().flour) == lines
}

test "the reader can't read flour that's mirrored, blurred or still in the opening" {
  joke = samples.jokes[0]
  clear = joke.ending().flour
  mirrored = clear.map(speck => Point { x: 2000 - speck.x, y: speck.y })
  blurred =
    List.filled_by(clear.size, i => Point { x: clear[i].x + i % 61, y: clear[i].y + i % 59 })
  for specks in [mirrored, blurred, joke.opening().flour] {
    expect read_letters(specks).contains("~")
  }
}
