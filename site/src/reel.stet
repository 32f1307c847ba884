// Records a sifting as it's shaken, and plays it back. Both go through the same cues, so a loop
// can't differ from what its maker saw, apart from any grains that were still on their way back.
import ./heap
import ./joke { Joke }
import ./shake { Gesture }
import ./sifting { Sifting, Stage, settling_ticks }
import ./timing {
  Cue, Timing, ending_ticks, gathering_ticks, opening_ticks, reach_last_tap, shaken_by,
  stop_by_last_tap,
}

// Grains that are still in the basket get to new letters sooner than those in the heap.
const respelling_ticks = 20

pub type Reel {
  pub readonly sifting: Sifting,
  pub readonly timing: Timing = Timing([]),
  // This is negative while a loop or a ready-made timing counts down to its first cue.
  pub readonly tick: Int = 0,
  pub readonly is_looping: Bool = false,
  cues_played: Size = 0,
}
  // A cue has been played just when its tick has passed, so none is early and none is late.
  claim @cues_played <= @timing.cues.size
  claim every i, cue in @timing.cues { (i < @cues_played) == (cue.tick < @tick) }
  // The basket got each of those once, on its own tick, and it got nothing else.
  claim identical(
    @sifting.shake(),
    shaken_by(@timing.cues[..@cues_played], @tick, @sifting.parts()),
  )
  claim (@cues_played == 0) == (@sifting.stage is :waiting | :gathering)
  claim if @sifting.shake().had_last_tap() { @cues_played == @timing.cues.size }
  claim if @cues_played > 0 {
    @sifting.ticks_left == max(@timing.cues[@cues_played - 1].tick + settling_ticks - @tick, 0)
  }
  // The first message forms before a loop or a ready-made timing comes to its first cue.
  claim if @tick < 0 { @sifting.ticks_left <= -@tick }
  // A finished timing ends with the last tap, so it gets there whenever it's played.
  claim @sifting.shake().had_last_tap()
    == reach_last_tap(@timing.cues[..@cues_played], @sifting.parts())
  claim stop_by_last_tap(@timing.cues[..@cues_played], @sifting.parts())
  claim if @is_looping { @timing.ends_with_last_tap(@sifting.parts()) }
  // A loop gathers the grains, holds the opening, plays the shaking and holds the ending.
  claim if @is_looping {
    loop_start <= @tick < loop_end(@timing)
      and @sifting.stage == stage_in_loop(@tick, @timing.last_tick())
      and if @sifting.stage == :gathering { @sifting.ticks_left == -opening_ticks - @tick }
  }

const loop_start = -(gathering_ticks + opening_ticks)

spec fn loop_end(shaking: Timing) -> Int { shaking.last_tick() + settling_ticks + ending_ticks }

// What a loop is doing at each tick. Its first gesture is at tick 0.
pub spec fn stage_in_loop(tick: Int, last_tap: Int) -> Stage {
  if tick < -opening_ticks { return :gathering }
  if tick <= 0 { return :waiting }
  if tick <= last_tap { return :shaking }
  if tick < last_tap + settling_ticks { :settling } else { :clear }
}

// Every time round, a loop shows the whole opening for the 2.2 seconds up to its first shake. Three
// seconds after its last tap it shows the whole ending, for as long. The ticks are written out, so
// that a change to a constant can't shorten these unnoticed.
pub proof fn loop_holds_both_messages(reel: Reel) {
  require reel.is_looping

  claim if -55 <= reel.tick <= 0 { reel.sifting.frame == reel.sifting.joke.opening() }
  claim if reel.tick >= reel.timing.last_tick() + 75 {
    reel.sifting.frame == reel.sifting.joke.ending()
  }

  claim loop_start <= -55 and loop_end(reel.timing) == reel.timing.last_tick() + 75 + 55
}

// A basket that's waiting to be shaken.
pub fn Reel.new(joke: Joke) -> Reel { Reel { sifting: Sifting(joke) } }

// The same finished poster, at the first frame of its loop.
pub fn Reel.rewound(self) -> Reel {
  require @is_finished()
  claim result.is_looping and result.tick == -opening_ticks
  claim result.sifting.joke == @sifting.joke and identical(result.timing, @timing)

  Reel { sifting: Sifting(@sifting.joke), timing: @timing, tick: -opening_ticks, is_looping: true }
}

// Whether the timing has come to its first gesture.
pub fn Reel.has_begun(self) -> Bool { @tick >= 0 and not @timing.cues.is_empty() }

// Whether the timing has its last tap.
pub fn Reel.is_finished(self) -> Bool { @is_looping or @sifting.stage is :settling | :clear }

// Whether another tick would change anything. A pause in the shaking counts, since it's timed.
pub fn Reel.is_running(self) -> Bool {
  match @sifting.stage {
    :waiting => not @timing.cues.is_empty()
    :clear => @is_looping
    else => true
  }
}

// The gesture takes effect at the next tick, even if the grains are still gathering. If a
// ready-made timing is playing, or waiting to, the hand takes over from it.
pub fn Reel.record(edit self, gesture: Gesture) {
  claim identical(@sifting, old @sifting)

  // Up to the last tap, all that's ignored is a lean to where the basket is already held.
  spec is_ignored = old @is_finished() or gesture == :lean(old @timing.lean_at(@tick))
  claim if is_ignored { identical(self, old self) }

  // Any other gesture is kept at the tick when it was made, and the first starts the clock.
  spec made = Cue { tick: if old @has_begun() { old @tick } else { 0 }, gesture }
  claim if not is_ignored {
    @tick == made.tick and identical(@timing.cues.last(), some(made))
  }

  claim if not is_ignored and old @timing.last_tick() <= old @tick {
    identical(@timing.cues, old @timing.cues + [made])
  }

  // Taking over from a ready-made timing loses nothing that has come due.
  claim every i, cue in old @timing.cues {
    if cue.tick <= old @tick { identical(@timing.cues.get(i), some(cue)) }
  }

  if @is_finished() or gesture == :lean(@timing.lean_at(@tick)) { return }
  if @timing.last_tick() > @tick { @timing.break_off(@tick) }
  if @timing.cues.is_empty() { @tick = 0 }
  @timing.add(Cue { tick: @tick, gesture })
}

// Gathers the grains for a joke, and then plays the timing once. An empty one waits for a hand.
pub fn Reel.start_over(edit self, joke: Joke, take timing: Timing) {
  claim @sifting.frame == old @sifting.frame
  claim @sifting.joke == joke and identical(@timing, timing)
  claim @sifting.stage == :gathering and not @has_begun() and not @is_finished()

  is_in_basket = @sifting.frame.crumbs.all(crumb => crumb.y < heap.top)
  @sifting.gather(joke, if is_in_basket { respelling_ticks } else { gathering_ticks })
  @timing = timing
  @tick = if @timing.cues.is_empty() { 0 } else { -Int(@sifting.ticks_left) }
  @cues_played = 0
  @is_looping = false
}

// Goes back to the top of a finished poster, and plays it over and over.
pub fn Reel.start_loop(edit self) {
  claim @sifting.frame == old @sifting.frame
  claim identical(@timing, old @timing) and @sifting.joke == old @sifting.joke
  claim if old @is_finished() {
    @is_looping and @tick == loop_start
  } else {
    identical(self, old self)
  }

  if not @is_finished() { return }
  @sifting.gather(@sifting.joke, gathering_ticks)
  @tick = loop_start
  @cues_played = 0
  @is_looping = true
}

pub fn Reel.advance(edit self) {
  claim @sifting.frame.is_within(1, old @sifting.frame)

  // The second message stays hidden for as long as nobody shakes the basket.
  claim if old @sifting.stage == :waiting and old @timing.cues.is_empty() {
    @sifting.stage == :waiting and @timing.cues.is_empty()
  }

  // From the first gesture to the last tap, the clock loses no tick, and the basket is never left
  // waiting for a gesture that's due.
  claim if not old @timing.cues.is_empty() and not old @is_finished() {
    @tick == old @tick + 1
      and (@cues_played >= @timing.cues.size or @timing.cues[@cues_played].tick >= @tick)
  }

  // No cue is changed, and only those that come after the last tap are dropped.
  claim @timing.cues.size <= old @timing.cues.size
  claim identical(@timing.cues[..], (old @timing.cues)[..@timing.cues.size])
  claim if @timing.cues.size < old @timing.cues.size { @sifting.shake().had_last_tap() }

  // Playing a finished poster leaves it as it was.
  claim @sifting.joke == old @sifting.joke and @is_looping == old @is_looping
  claim if old @is_finished() { @is_finished() and identical(@timing, old @timing) }

  // A loop goes through every one of its ticks, and then comes round.
  claim if @is_looping {
    @tick == if old @tick + 1 == loop_end(@timing) { loop_start } else { old @tick + 1 }
  }

  // Nothing holds up the ending after the last tap.
  claim if old @sifting.stage == :settling {
    @sifting.ticks_left == old @sifting.ticks_left - 1
      and @sifting.stage == if @sifting.ticks_left == 0 { Stage.clear } else { Stage.settling }
  }

  if not @is_running() { return }
  if @is_looping and @tick + 1 == @timing.last_tick() + settling_ticks + ending_ticks {
    @start_loop()
    return
  }

  if not @timing.cues.is_empty() {
    play_cues(edit @sifting, edit @timing, edit @cues_played, @tick)
    @tick += 1
  }

  @sifting.advance()
}

// Plays the cues that are due. It's given a reel's parts, since it leaves them partway through a
// tick.
fn play_cues(edit sifting: Sifting, edit timing: Timing, edit played: Size, tick: Int) {
  proved require played <= timing.cues.size
  proved require every i, cue in timing.cues { (i < played) == (cue.tick < tick) }
  proved require identical(sifting.shake(), shaken_by(timing.cues[..played], tick, sifting.parts()))
  proved require if sifting.shake().had_last_tap() { played == timing.cues.size }
  proved require sifting.shake().had_last_tap()
    == reach_last_tap(timing.cues[..played], sifting.parts())
  proved require stop_by_last_tap(timing.cues[..played], sifting.parts())

  claim sifting.frame == old sifting.frame and sifting.joke == old sifting.joke
  claim old played <= played <= timing.cues.size <= old timing.cues.size
  claim identical(timing.cues[..], (old timing.cues)[..timing.cues.size])
  claim every i, cue in timing.cues { (i < played) == (cue.tick <= tick) }
  claim identical(sifting.shake(), shaken_by(timing.cues[..played], tick, sifting.parts()))
  claim sifting.shake().had_last_tap() == reach_last_tap(timing.cues[..played], sifting.parts())
  claim stop_by_last_tap(timing.cues[..played], sifting.parts())
  claim timing.cues.size
    == if sifting.shake().had_last_tap() { played } else { old timing.cues.size }
  claim if played == old played {
    identical(sifting, old sifting)
  } else {
    sifting.stage is :shaking | :settling and sifting.ticks_left == settling_ticks
  }

  while played < timing.cues.size and timing.cues[played].tick <= tick {
    sifting.apply(timing.cues[played].gesture)
    played += 1

    // Nothing comes after the last tap.
    if sifting.stage == :settling { timing.keep_first(played) }
  }
}
