// The poster that's being made, and what the maker can do to it.
import ./joke { Joke }
import ./last_take
import ./memory
import ./message
import ./reel { Reel }
import ./shake { Gesture }
import ./timing { Timing }

const swing_time = 220ms

pub var reel = Reel(memory.at_load.words)
pub var is_paused = false

// The clock starts afresh with each take, so that its ticks are counted from the first gesture.
pub var takes_begun = 0

pub live words = @reel.sifting.joke

pub live is_spellable =
  message.problem_with(@words.said) is none and message.problem_with_meant(@words.meant) is none

pub live can_shake = @is_spellable and not @reel.is_finished()
pub live is_poised = @can_shake and @reel.sifting.shake().is_poised()

pub fn make_gesture(gesture: Gesture) {
  if not @can_shake { return }
  had_begun = @reel.has_begun()
  @reel.record(gesture)
  if @reel.has_begun() and not had_begun {
    @takes_begun += 1
    last_take.note_start(none)
  }
}

pub fn tap_rim() { make_gesture(shake.rim_tap(@reel.timing.tap_count())) }

// Swings the basket to each side in turn, and lets it go.
pub action swing(sides: List<F64>) {
  restart if running

  for side in sides {
    make_gesture(shake.full_lean(side))
    await sleep(swing_time)
  }

  make_gesture(shake.let_go)
}

pub fn pound_again() { start_over(@words) }

pub fn perform(timing: Timing) {
  if @is_spellable {
    start_over(@words, ready_made: timing.fitted_to(@words.parts()))
  }
}

// Begins a new take, which waits for a hand unless it's given a timing to play.
pub fn start_over(joke: Joke, take ready_made: Timing? = none) {
  last_take.note_start(ready_made)
  swing.stop()
  @reel.start_over(joke, ready_made else Timing([]))
  @is_paused = false
}

// Moves on by a tick.
pub fn advance() {
  was_finished = @reel.is_finished()
  @reel.advance()
  if @reel.is_finished() and not was_finished { last_take.note_finish(@reel.timing) }
}

pub fn play_or_pause() {
  if @reel.is_looping { @is_paused = not @is_paused } else { @reel.start_loop() }
}
