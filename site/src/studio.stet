// The poster that's being made, and what the maker can do to it.
import ./joke { Joke }
import ./memory { Memory }
import ./message
import ./reel { Reel }
import ./samples
import ./shake { Gesture }
import ./timing { Timing }

const swing_time = 220ms

var at_load = memory.recall() else Memory { words: samples.jokes[0] }

pub var reel = Reel(@at_load.words)
pub var is_paused = false

// The timing of the last poster that was shaken by hand, so that mending a word doesn't lose it.
pub live last_timing: Timing? = if @is_own_poster { @reel.timing } else { @kept_timing }
live is_own_poster = @reel.is_finished() and @reel.timing != @ready_made
var kept_timing: Timing? = @at_load.last_timing

// What this take was set to play by itself, which is empty if it was begun by hand.
var ready_made = Timing([])

// The words as they were last typed, so that a look at the samples doesn't lose them.
pub var own_words: Joke? = @at_load.own_words

// How things stood when the page last filled the fields, which is as far back as an undo goes.
data Wording { words: Joke, own_words: Joke? }
var before_typing = Wording { words: @at_load.words, own_words: @at_load.own_words }
pub var times_reworded = 0

// The clock starts afresh with each take, so that its ticks are counted from the first gesture.
pub var takes_begun = 0

pub live words = @reel.sifting.joke

pub live is_spellable =
  message.problem_with(@words.said) is none and message.problem_with_meant(@words.meant) is none

pub live can_shake = @is_spellable and not @reel.is_finished()
pub live is_poised = @can_shake and @reel.sifting.shake().is_poised()

pub fn make_gesture(gesture: Gesture) {
  if not @can_shake { return }
  had_begun = @reel.has_begun()
  @reel.record(gesture)
  if @reel.has_begun() and not had_begun {
    @takes_begun += 1
    @ready_made = Timing([])
  }
}

pub fn tap_rim() { make_gesture(shake.rim_tap(@reel.timing.tap_count())) }

// Swings the basket to each side in turn, and lets it go.
pub action swing(sides: List<F64>) {
  restart if running

  for side in sides {
    make_gesture(shake.full_lean(side))
    await sleep(swing_time)
  }

  make_gesture(shake.let_go)
}

// Puts words in the fields that weren't typed there.
pub fn reword(joke: Joke) {
  @times_reworded += 1
  @before_typing = Wording { words: joke, own_words: @own_words }
  start_over(joke, Timing([]))
}

// A sample doesn't become one's own by typing that's then taken back.
pub fn retype(joke: Joke) {
  @own_words = if joke == @before_typing.words { @before_typing.own_words } else { joke }
  start_over(joke, Timing([]))
}

pub fn pound_again() { start_over(@words, Timing([])) }

pub fn perform(timing: Timing) {
  if @is_spellable { start_over(@words, timing.fitted_to(@words.parts())) }
}

fn start_over(joke: Joke, take timing: Timing) {
  @kept_timing = @last_timing
  @ready_made = timing
  swing.stop()
  @reel.start_over(joke, timing)
  @is_paused = false
}

pub fn advance() { @reel.advance() }

pub fn play_or_pause() {
  if @reel.is_looping { @is_paused = not @is_paused } else { @reel.start_loop() }
}

task keep_for_reload {
  restart on @words, @own_words, @last_timing

  memory.keep(Memory { words: @words, own_words: @own_words, last_timing: @last_timing })
}
