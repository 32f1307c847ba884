// The poster that's being made, and what the maker can do to it.
import ./joke { Joke }
import ./memory
import ./message
import ./reel { Reel }
import ./shake { Gesture }
import ./timing { Timing }

const swing_time = 220ms

pub var reel = Reel(memory.at_load.words)
pub var is_paused = false

// The timing of the last poster that was shaken by hand, so that mending a word doesn't lose it.
pub live last_timing: Timing? = if @is_own_poster { @reel.timing } else { @kept_timing }
live is_own_poster = @reel.is_finished() and @reel.timing != @ready_made
var kept_timing: Timing? = memory.at_load.last_timing

// What this take was set to play by itself, which is empty if it was begun by hand.
var ready_made = Timing([])

// The clock starts afresh with each take, so that its ticks are counted from the first gesture.
pub var takes_begun = 0

pub live words = @reel.sifting.joke

pub live is_spellable =
  message.problem_with(@words.said) is none and message.problem_with_meant(@words.meant) is none

pub live can_shake = @is_spellable and not @reel.is_finished()
pub live is_poised = @can_shake and @reel.sifting.shake().is_poised()

pub fn make_gesture(gesture: Gesture) {
  if not @can_shake { return }
  had_begun = @reel.has_begun()
  @reel.record(gesture)
  if @reel.has_begun() and not had_begun {
    @takes_begun += 1
    @ready_made = Timing([])
  }
}

pub fn tap_rim() { make_gesture(shake.rim_tap(@reel.timing.tap_count())) }

// Swings the basket to each side in turn, and lets it go.
pub action swing(sides: List<F64>) {
  restart if running

  for side in sides {
    make_gesture(shake.full_lean(side))
    await sleep(swing_time)
  }

  make_gesture(shake.let_go)
}

pub fn pound_again() { start_over(@words) }

pub fn perform(timing: Timing) {
  if @is_spellable { start_over(@words, timing: timing.fitted_to(@words.parts())) }
}

pub fn start_over(joke: Joke, take timing: Timing = Timing([])) {
  @kept_timing = @last_timing
  @ready_made = timing
  swing.stop()
  @reel.start_over(joke, timing)
  @is_paused = false
}

pub fn advance() { @reel.advance() }

pub fn play_or_pause() {
  if @reel.is_looping { @is_paused = not @is_paused } else { @reel.start_loop() }
}
