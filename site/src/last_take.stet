// The last take that was finished by hand, so that mending a word doesn't lose its timing.
import ./memory
import ./timing { Timing }

// What "Use my last timing" gives.
pub var timing: Timing? = memory.at_load.last_timing

// What the take that's under way was set to play by itself. It's none for one that a hand began.
var ready_made: Timing? = none

pub fn note_start(take ready_made: Timing?) { @ready_made = ready_made }

// A ready-made timing becomes the maker's own only if they took over from it.
pub fn note_finish(played: Timing) {
  if played != @ready_made { @timing = played }
}
