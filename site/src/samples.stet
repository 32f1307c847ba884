// Jokes to start from, and a way to shake them.
import ./joke { Joke }
import ./shake
import ./timing { Cue, Timing }

pub const jokes: List<Joke> = [
  Joke { said: "No trouble at all", meant: "This took three days" },
  Joke { said: "Stay as long as you like", meant: "Your train is at six" },
  Joke { said: "Old family recipe", meant: "It was on the box" },
  Joke { said: "Five minutes away!", meant: "I am still in the bath" },
  Joke { said: "As per my last email", meant: "I know you can read" },
  Joke { said: "So good to see you both", meant: "I came for the dog" },
  Joke { said: "What a great question", meant: "I have no idea" },
  Joke { said: "Just calling to check the weather", meant: "I miss you, kiddo" },
  Joke { said: "I would love to help you move", meant: "I am away|[that day,]|[whichever it is]" },
]

// The sample after this one, or the first if it's someone's own.
pub fn after(joke: Joke) -> Joke {
  at = jokes.find(joke) else return jokes[0]
  jokes[(at + 1) % jokes.size]
}

// Two taps, a rock, four brisk taps, a long look at the audience, and the last tap.
pub fn practiced_timing() -> Timing {
  var cues = List<Cue>()
  for number, tick in [0, 16, 92, 102, 112, 122, 205] {
    cues.push(Cue { tick, gesture: shake.rim_tap(number) })
  }

  for swing, side in [-1.0, 1.0].repeat(4) + [0.0] {
    cues.push(Cue { tick: 32 + 6 * swing, gesture: shake.full_lean(side) })
  }

  Timing(cues.sorted_by(cue => cue.tick))
}
