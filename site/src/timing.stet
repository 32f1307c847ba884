// A record of someone's shaking, which is all that a poster needs besides its words.
import ./shake { Gesture }
import ./sifting { settling_ticks, ticks_per_second }
import ./vector { Vector }

// A loop holds the opening, plays the shaking, holds the ending, and gathers the grains again.
pub const opening_ticks = 55
pub const ending_ticks = 55
pub const gathering_ticks = 40

// The first gesture is at tick 0.
pub data Cue { tick: Int, gesture: Gesture }

pub data Timing { cues: List<Cue> = [] }

pub fn Timing.last_tick(self) -> Int { @cues.last()?.tick else 0 }

pub fn Timing.tap_count(self) -> Int { @cues.count(cue => cue.gesture is :tap(_)) }

// How long the hand was still before its latest gesture.
pub fn Timing.last_pause(self) -> Int {
  [before, last] = @cues.last_items(2) else return 0
  last.tick - before.tick
}

// Where the basket is held at this tick.
pub fn Timing.lean_at(self, tick: Int) -> Vector {
  for cue in reverse @cues {
    if cue.tick <= tick and cue.gesture is :lean(by) { return by }
  }

  Vector {}
}

// Drops whatever comes after this tick, and lets go of the basket.
pub fn Timing.break_off(edit self, tick: Int) {
  @cues.retain(cue => cue.tick <= tick)
  if @lean_at(tick) != Vector(0.0, 0.0) { @cues.push(Cue { tick, gesture: shake.let_go }) }
}

pub fn Timing.loop_ticks(self) -> Int {
  opening_ticks + @last_tick() + settling_ticks + ending_ticks + gathering_ticks
}

pub fn seconds(ticks: Int) -> Text { "{(F64(ticks) / F64(ticks_per_second)).to_fixed(1)} s" }
