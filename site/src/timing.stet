// A record of someone's shaking, which is all that a poster needs besides its words.
import json { Json }
import ./message { PartCount }
import ./shake { Gesture, Shake }
import ./sifting { settling_ticks, ticks_per_second }
import ./vector { Vector }

// A loop holds the opening, plays the shaking, holds the ending, and gathers the grains again.
pub const opening_ticks = 55
pub const ending_ticks = 55
pub const gathering_ticks = 40

pub data Cue is Json { tick: Int, gesture: Gesture }

pub type Timing { pub readonly cues: List<Cue> }
  claim are_in_order(@cues)

// The first gesture is at tick 0, and time never runs backward.
pub spec fn are_in_order(cues: [Cue]) -> Bool {
  (cues.is_empty() or cues[0].tick == 0) and every later in 0..cues.size {
    every earlier in 0..later { cues[earlier].tick <= cues[later].tick }
  }
}

// How a basket is shaking at a tick, if it got each of these cues once, on the cue's own tick.
pub spec fn shaken_by(cues: [Cue], tick: Int, parts: PartCount) -> Shake {
  decreases (cues.size, max(tick - (cues.last()?.tick else 0), 0))

  last = cues.last() else return Shake(parts)
  if tick <= last.tick {
    return shaken_by(cues[..cues.size - 1], last.tick, parts).after(last.gesture)
  }

  before = shaken_by(cues, tick - 1, parts)
  if tick <= last.tick + settling_ticks { before.a_tick_later() } else { before }
}

// However long a pause is, the basket is as it was once it had settled.
proof fn rests_after_settling(cues: [Cue], tick: Int, parts: PartCount) {
  spec settled = (cues.last()?.tick else 0) + settling_ticks
  claim if tick > settled {
    identical(shaken_by(cues, tick, parts), shaken_by(cues, settled, parts))
  }

  decreases max(tick - settled, 0)

  if tick > settled { rests_after_settling(cues, tick - 1, parts) }
}

// Whether these cues take a basket as far as the last tap.
pub spec fn reach_last_tap(cues: [Cue], parts: PartCount) -> Bool {
  cues.last() is some(last) and shaken_by(cues, last.tick, parts).had_last_tap()
}

// Whether none of these cues comes after the last tap.
pub spec fn stop_by_last_tap(cues: [Cue], parts: PartCount) -> Bool {
  every count in 0..cues.size { not reach_last_tap(cues[..count], parts) }
}

pub spec fn Timing.ends_with_last_tap(self, parts: PartCount) -> Bool {
  reach_last_tap(@cues, parts) and stop_by_last_tap(@cues, parts)
}

pub fn Timing.new(take cues: List<Cue>) -> Timing {
  proved require are_in_order(cues)

  Timing { cues }
}

// The timing with these cues, if they're a whole take for so many parts, which ends with its last
// tap.
pub fn Timing.of_whole_take(cues: [Cue], parts: PartCount) -> Timing? {
  claim (result is not none)
    == (are_in_order(cues) and reach_last_tap(cues, parts) and stop_by_last_tap(cues, parts))
  claim if result is some(timing) { identical(timing.cues[..], cues) }

  if cues.first()?.tick != 0 { return none }
  var rehearsal = Rehearsal(parts)
  for played, cue in cues {
    invariant identical(rehearsal.timing.cues[..], cues[..played])

    if cue.tick < rehearsal.timing.last_tick() or rehearsal.shake.had_last_tap() { return none }
    rehearsal.play(cue)
  }

  if rehearsal.shake.had_last_tap() { rehearsal.timing } else { none }
}

// A finished timing, cut short or drawn out to finish a message of so many parts.
pub fn Timing.fitted_to(self, parts: PartCount) -> Timing {
  require @cues.last()?.gesture is some(:tap(_))
  claim result.ends_with_last_tap(parts)

  // It keeps its own cues for as far as it goes, and then repeats its last tap and the pause
  // before.
  claim every i, cue in result.cues {
    if i < @cues.size {
      identical(cue, @cues[i])
    } else {
      identical(cue.gesture, @cues[@cues.size - 1].gesture)
        and cue.tick == result.cues[i - 1].tick + @pause_before(@cues.size - 1)
    }
  }

  (last_tap, pause) = (@cues[@cues.size - 1].gesture, @pause_before(@cues.size - 1))
  var rehearsal = Rehearsal(parts)
  while not rehearsal.shake.had_last_tap() {
    own = @cues.get(rehearsal.timing.cues.size)
    rehearsal.play(own else Cue { tick: rehearsal.timing.last_tick() + pause, gesture: last_tap })
  }

  rehearsal.timing
}

// A basket with no meal in it, which is quick to shake.
type Rehearsal { timing: Timing = Timing([]), shake: Shake }
  claim identical(@shake, shaken_by(@timing.cues, @timing.last_tick(), @shake.parts))
  claim stop_by_last_tap(@timing.cues, @shake.parts)

fn Rehearsal.new(parts: PartCount) -> Rehearsal { Rehearsal { shake: Shake(parts) } }

fn Rehearsal.play(edit self, cue: Cue) {
  proved require not @shake.had_last_tap()
  proved require if @timing.cues.is_empty() {
    cue.tick == 0
  } else {
    cue.tick >= @timing.last_tick()
  }

  claim identical(@timing.cues, old @timing.cues + [cue]) and @shake.parts == old @shake.parts

  for waited in 0..min(cue.tick - @timing.last_tick(), settling_ticks) {
    invariant identical(
      @shake,
      shaken_by(@timing.cues, @timing.last_tick() + waited, old @shake.parts),
    )

    @shake.advance()
  }

  proof rests_after_settling(@timing.cues, cue.tick, @shake.parts)
  @shake.apply(cue.gesture)
  @timing.add(cue)
}

pub fn Timing.add(edit self, cue: Cue) {
  proved require if @cues.is_empty() { cue.tick == 0 } else { cue.tick >= @last_tick() }

  @cues.push(cue)
}

pub fn Timing.keep_first(edit self, count: Size) { @cues.truncate(count) }

pub fn Timing.last_tick(self) -> Int { @cues.last()?.tick else 0 }

pub fn Timing.tap_count(self) -> Int { @cues.count(cue => cue.gesture is :tap(_)) }

// How long the hand was still before the cue at this index.
pub fn Timing.pause_before(self, index: Int) -> Int {
  if index == 0 { 0 } else { @cues[index].tick - @cues[index - 1].tick }
}

// Where the basket is held at this tick.
pub fn Timing.lean_at(self, tick: Int) -> Vector {
  spec latest = @cues.last_where(cue => cue.tick <= tick and cue.gesture is :lean(_))
  claim identical(Gesture.lean(result), latest?.gesture else shake.let_go)

  for cue in reverse @cues {
    if cue.tick <= tick and cue.gesture is :lean(by) { return by }
  }

  Vector {}
}

// Drops whatever comes after this tick, and lets go of the basket.
pub fn Timing.break_off(edit self, tick: Int) {
  claim every i, cue in old @cues {
    if cue.tick <= tick { i < @cues.size and identical(@cues[i], cue) }
  }

  claim every i, cue in @cues {
    cue.tick <= tick
      and (identical(some(cue), (old @cues).get(i))
        or identical(cue, Cue { tick, gesture: shake.let_go }))
  }

  if @cues.find_where(cue => cue.tick > tick) is some(first_dropped) {
    @cues.truncate(first_dropped)
  }

  if @lean_at(tick) != Vector(0.0, 0.0) { @cues.push(Cue { tick, gesture: shake.let_go }) }
}

pub fn Timing.loop_ticks(self) -> Int {
  opening_ticks + @last_tick() + settling_ticks + ending_ticks + gathering_ticks
}

pub fn seconds(ticks: Int) -> Text { "{(F64(ticks) / F64(ticks_per_second)).to_fixed(1)} s" }
