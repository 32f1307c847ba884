import ./fixtures { Letter, in_order, text_of }
import ./letter_reader { read_letters }
import ./message

fn tap(edit flour: Flour, edit shake: Shake) -> List<Point> {
  shake.apply(:tap(basket.middle))
  for _ in 0..30 { shake.advance() }
  flour.advance(shake)
}

test "every place along the letters gets one speck" {
  meant = Lettering(each("This took three days", "No", "W".repeat(50)))
  places = meant.places(flour_count, stroke_spread).map(place => place.rounded())
  expect in_order(Flour(Lettering("Fine"), meant).caught()) == in_order(places)
}

test "the flour catches a little at a time, and the last word waits for the last tap" {
  var flour = Flour(Lettering("Fine"), Lettering("HHH H")), shake = Shake(1), counts = List<Int>()
  goals = flour.caught()
  for _ in 0..9 {
    places = tap(edit flour, edit shake)
    counts.push(List.filled_by(flour_count, i => places[i] == goals[i]).count(it => it))
  }

  expect counts[0] < 10 and counts[3] < counts[4] < counts[5] < counts[6] < counts[7]
  expect 5400 <= counts[7] < 5410
  expect counts[8] == 7200
}

// The specks that are on their final places after so many taps. A stray may be there by chance, so
// this then rocks the basket, and keeps those that stay.
fn caught_before_last_tap(meant: Str, taps: Int = 8) -> List<Point> {
  var flour = Flour(Lettering("Fine"), Lettering(meant))
  var shake = Shake(message.what_waits(meant).part_count())
  var staying = List.filled_by(flour_count, i => Int(i))
  goals = flour.caught()
  for _ in 0..taps { _ = tap(edit flour, edit shake) }
  shake.apply(:lean(basket.furthest_lean))
  for _ in 0..4 {
    places = flour.advance(shake)
    staying.retain(i => places[i] == goals[i])
    shake.advance()
  }

  staying.map(i => goals[i])
}

fn read_caught(meant: Str) -> Text { read_letters(caught_before_last_tap(meant)) }

test "the last word waits whole, however much of the message it is" {
  expect read_caught("I quit") == "I"
  expect read_caught("I hate camping") == "I HATE"
  expect read_caught("You are passive-aggressive") == "YOU ARE"
}

test "none of a message of one word catches, or of punctuation alone" {
  expect caught_before_last_tap(each("Never", "I", "... never !", "?!", ". . .")).size == 0
}

test "the last word waits even if it's long, or has punctuation after it" {
  last = each("quit", "quit :)", "quit !", "lied ...", "passive-aggressive")
  expect read_letters(caught_before_last_tap("We had been meaning to say we {last}"))
    == "WE HAD BEEN MEANING TO SAY WE"
}

type LastWord = List<Letter> where 1 <= it.size <= 24
type Sign = Int where 0 <= it < 8
type Signs = List<Sign> where it.size <= 4
type Lead = Int where 0 <= it <= 4

test "before the last tap, the words before the last have caught, and nothing else has" (
  words_before: Lead,
  word: LastWord,
  signs: Signs,
) {
  set_time_limit(2m)
  lead = ["WE", "WERE", "MEMBERS", "WHEN"][..words_before].join(" ")
  after = signs.map(sign => "{Char("  .!?:)-"[sign])}").join("")
  expect read_caught("{lead} {text_of(word)}{after}") == lead
}

test "a last word that's over half of a long message waits too" {
  expect read_caught("WE WERE MEMBERS WHEN EQBMAQDBBMWWBNNKQGOGG") == "WE WERE MEMBERS WHEN"
}

test "what's outside the brackets catches by the eighth tap, and then a part at each tap" {
  meant = "[We] were [the] only [members] then"
  readings = [8, 9, 10].map(taps => read_letters(caught_before_last_tap(meant, taps: taps)))
  expect readings == ["WERE ONLY THEN", "WE WERE ONLY THEN", "WE WERE THE ONLY THEN"]
}
