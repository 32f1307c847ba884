// The page's state, and the clock that moves it.
import ./joke { Joke }
import ./memory { Memory }
import ./message
import ./reel { Reel }
import ./samples
import ./screen { Screen }
import ./shake { Gesture }
import ./sifting { ticks_per_second }
import ./timing { Timing }

const tick_ms = 1000.0 / F64(ticks_per_second)
const swing_time = 220ms

// A hidden tab gets no frames, and the time that it's away shouldn't become a pause.
const longest_frame_ms = 400.0

var at_load = memory.recall() else Memory { words: samples.jokes[0] }

pub var reel = Reel(@at_load.words)
pub var screen = Screen(@reel.sifting.frame)
pub var is_paused = false

// The timing of the last poster that was shaken by hand, so that mending a word doesn't lose it.
pub live last_timing: Timing? = if @is_own_poster { @reel.timing } else { @kept_timing }
live is_own_poster = @reel.is_finished() and @reel.timing != @ready_made
var kept_timing: Timing? = @at_load.last_timing

// What this take was set to play by itself, which is empty if it was begun by hand.
var ready_made = Timing([])

// The words as they were last typed, so that a look at the samples doesn't lose them.
pub var own_words: Joke? = @at_load.own_words

// How things stood when the page last filled the fields, which is as far back as an undo goes.
data Wording { words: Joke, own_words: Joke? }
var before_typing = Wording { words: @at_load.words, own_words: @at_load.own_words }
pub var times_reworded = 0

// The clock starts afresh with each take, so that its ticks are counted from the first gesture.
var takes_begun = 0

pub live words = @reel.sifting.joke

pub live is_spellable =
  message.problem_with(@words.said) is none and message.problem_with_meant(@words.meant) is none

pub live can_shake = @is_spellable and not @reel.is_finished()
pub live is_poised = @can_shake and @reel.sifting.shake().is_poised()

pub live countdown = match @reel.sifting.parts() - @reel.sifting.shake().uncovered {
  3 => "Three taps left"
  2 => "Two taps left"
  else => "One tap left"
}

live is_screen_behind = @screen.frame != @reel.sifting.frame

pub fn make_gesture(gesture: Gesture) {
  if not @can_shake { return }
  had_begun = @reel.has_begun()
  @reel.record(gesture)
  if @reel.has_begun() and not had_begun {
    @takes_begun += 1
    @ready_made = Timing([])
  }
}

pub fn tap_rim() { make_gesture(shake.rim_tap(@reel.timing.tap_count())) }

// Swings the basket to each side in turn, and lets it go.
pub action swing(sides: List<F64>) {
  restart if running

  for side in sides {
    make_gesture(shake.full_lean(side))
    await sleep(swing_time)
  }

  make_gesture(shake.let_go)
}

// Puts words in the fields that weren't typed there.
pub fn reword(joke: Joke) {
  @times_reworded += 1
  @before_typing = Wording { words: joke, own_words: @own_words }
  start_over(joke, Timing([]))
}

// A sample doesn't become one's own by typing that's then taken back.
pub fn retype(joke: Joke) {
  @own_words = if joke == @before_typing.words { @before_typing.own_words } else { joke }
  start_over(joke, Timing([]))
}

pub fn pound_again() { start_over(@words, Timing([])) }

pub fn perform(timing: Timing) {
  if @is_spellable { start_over(@words, timing.fitted_to(@words.parts())) }
}

fn start_over(joke: Joke, take timing: Timing) {
  @kept_timing = @last_timing
  @ready_made = timing
  swing.stop()
  @reel.start_over(joke, timing)
  @is_paused = false
}

pub fn play_or_pause() {
  if @reel.is_looping { @is_paused = not @is_paused } else { @reel.start_loop() }
}

task keep_for_reload {
  restart on @words, @own_words, @last_timing

  memory.keep(Memory { words: @words, own_words: @own_words, last_timing: @last_timing })
}

task keep_time {
  run while (@reel.is_running() or @is_screen_behind) and not @is_paused
  restart on @takes_begun

  var previous = @reel.sifting.frame, owed_ms = tick_ms, last_frame: F64? = none
  loop {
    now = await Window.next_frame()
    elapsed_ms = min(now - (last_frame else now), longest_frame_ms)
    last_frame = now
    owed_ms += elapsed_ms
    while owed_ms >= tick_ms {
      owed_ms -= tick_ms
      previous = @reel.sifting.frame
      @reel.advance()
    }

    whole_ms = u16(elapsed_ms.ceil().to_int_clamped(0, u16.max_value()))
    if @reel.sifting.is_moving() {
      between = previous.blended(@reel.sifting.frame, owed_ms / tick_ms)
      @screen.show(between, @reel.sifting.shake().knock, whole_ms)
    } else if @is_screen_behind {
      @screen.show(@reel.sifting.frame, none, whole_ms)
    }
  }
}
