// The two messages, and the pictures that a poster of them starts and ends with.
import json { Json }
import ./basket
import ./crumbs
import ./flour { Flour }
import ./frame { Frame }
import ./heap
import ./lettering { Lettering }
import ./message { PartCount }

pub data Joke is Json { said: Text, meant: Text }

pub fn Joke.parts(self) -> PartCount { message.what_waits(@meant).part_count() }

pub fn Joke.opening(self) -> Frame {
  said = Lettering(@said)
  Frame { basket: basket.rest, crumbs: crumbs.spelling(said), flour: flour.dusting(said) }
}

pub fn Joke.ending(self) -> Frame {
  // No crumb is left where it could hide a letter.
  claim every crumb in result.crumbs { crumb.y > basket.lowest }

  ending_with(Flour(Lettering(@said), Lettering(@meant)))
}

pub fn ending_with(flour: Flour) -> Frame {
  Frame { basket: basket.rest, crumbs: heap.places(), flour: flour.caught() }
}

// Nobody can read the second message in the opening, since any other would give the same picture.
pub proof fn opening_keeps_the_secret(joke: Joke, other: Joke) {
  claim if joke.said == other.said { joke.opening() == other.opening() }
}
