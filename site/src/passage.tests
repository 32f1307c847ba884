// Picks out the flour of some of a message's letters.
import random
import ./alphabet
import ./fixtures { first_sample }
import ./frame { flour_count }
import ./haze_reader { is_haze }
import ./lettering { Lettering }
import ./point { Point }
import ./vector { Vector }

// `specks` has the indexes of the flour that ends up on `places`.
pub data Passage { places: List<Point>, specks: List<Int>, height: F64 }

// It's told what comes before the passage, so that it needn't trust the lettering for that. The
// passage is all the rest, unless it's told its `own` letters too.
pub fn Passage.new(meant: Str, lead: Str, ending: [Point], own: Str? = none) -> Passage {
  lettering = Lettering(meant)
  last = if own is some(letters) { specks_for("{lead}{letters}", lettering) } else { flour_count }
  places =
    lettering.places(flour_count, 0.5)[specks_for(lead, lettering)..last].map(it => it.rounded())
  wanted = Set.of(places)
  specks = List.filled_by(flour_count, i => Int(i)).filter(i => wanted.has(ending[i]))
  expect specks.size == places.size
  Passage { places, specks, height: lettering.scale * alphabet.letter_height }
}

fn specks_for(beginning: Str, lettering: Lettering) -> Int {
  lengths = lettering.strokes.map(stroke => {
    List.filled_by(stroke.size - 1, i => (stroke[i + 1] - stroke[i]).length()).sum()
  })

  share = lengths[..alphabet.write(beginning).strokes.size].sum() / lengths.sum()
  (share * F64(flour_count)).round().to_int_clamped(0, flour_count)
}

pub fn Passage.is_hidden_in(self, flour: [Point]) -> Bool {
  is_haze(@specks.map(i => flour[i]), @places, @height)
}

type Slip = nudged | moved | shrunk | slanted | blurred | mixed_with_haze | one_letter

test "a word isn't taken for a haze just because it's off its place, or partly hidden" {
  ending = first_sample.ending().flour
  word = Passage(first_sample.meant, "THIS TOOK THREE", ending)
  (slip, middle) = (Slip.all[each(0..7)], Vector(1400.0, 830.0))
  var rng = random.new(1)
  flour = ending.map(speck => {
    (place, stray) = (Vector.at(speck), Vector.scattered(edit rng) * word.height)
    shown = match slip {
      :nudged => place + Vector(0.0, 3.0)
      :moved => place + Vector(-0.7, 1.0) * word.height
      :shrunk => middle.toward(place, 0.6)
      :slanted => place + Vector(0.0, 0.3 * (place.x - middle.x))
      :blurred => place + stray * 0.25
      :mixed_with_haze => if rng.chance(0.25) { place } else { place + stray }
      :one_letter => if place.x > 1580.0 { place } else { place + stray }
    }

    shown.rounded()
  })

  expect not word.is_hidden_in(flour)
}
