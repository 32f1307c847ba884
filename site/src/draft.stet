// The maker's own words, which a look at the samples mustn't lose.
import ./joke { Joke }
import ./memory
import ./studio

// What the page last put in the fields, which is as far back as an undo goes, and the maker's own
// words at that moment.
var filled_with = memory.at_load.words
var set_aside: Joke? = memory.at_load.own_words

// What "Back to my words" gives. A sample doesn't become one's own by typing that's then taken
// back.
pub live own_words: Joke? = if studio.words == @filled_with { @set_aside } else { studio.words }

// The page makes new fields whenever this changes. If it kept the old ones, the browser would
// replay their undo steps on words that were never typed there.
pub var fields_key = 0

// Puts words in the fields that weren't typed there.
pub fn fill_fields(joke: Joke) {
  @set_aside = @own_words
  @filled_with = joke
  @fields_key += 1
  studio.start_over(joke)
}
