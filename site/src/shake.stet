// What a hand does to the basket, and what the grains feel of it.
import json { Json }
import ./basket
import ./message { PartCount, most_parts }
import ./point { Point }
import ./vector { Vector }

// Effort is measured in how far the basket has been rocked, and a tap is worth this much.
const tap_effort = 420.0
const taps_before_the_parts = 8.0
const full_effort = taps_before_the_parts * tap_effort

// Progress runs from 0 to 1 with the effort, and waits there. A part's own tap takes that
// part's on to this.
pub const final_progress = 2.0

// A lean is how far the basket is held from its rest.
pub type Gesture = tap(at: Vector) | lean(by: Vector)
pub Gesture is Json

pub const let_go = Gesture.lean(Vector {})

// A tap for when there's no pointer to say where. These land on each side of the rim in turn.
pub fn rim_tap(number: Int) -> Gesture {
  :tap(basket.place_at(if number % 2 == 0 { -0.7 } else { -2.44 }, 1.0))
}

// The basket held as far as it goes, where -1 is the left and 1 the right.
pub fn full_lean(side: F64) -> Gesture { :lean(Vector(side * basket.furthest_lean.x, 0.0)) }

pub type Shake {
  pub readonly parts: PartCount,
  // How many of the parts have had their tap.
  pub readonly uncovered: Int = 0,
  pub readonly place: Vector = basket.middle,
  pub readonly velocity: Vector = Vector {},
  // How hard the grains are being jostled, from 0 to 1.
  pub readonly agitation: F64 = 0.0,
  // Each part has its own, and they're alike up to 1.
  pub readonly progress: [F64; most_parts] = [0.0; most_parts],
  pub readonly knock: Knock? = none,
  lean: Vector = Vector {},
  effort: F64 = 0.0,
}
  claim if @knock is some(knock) { 0 <= knock.age < knock_ticks }
  claim 0 <= @uncovered <= @parts
  // Until its own tap, a part gets no further than eight taps would take it.
  claim every part in @uncovered..most_parts { not (@progress[part] > 1.0) }

// A recent tap. Its age is 1 on the tick that it lands.
pub data Knock { at: Vector, age: Int = 0 }

pub const knock_ticks = 7

pub fn Shake.new(parts: PartCount) -> Shake { Shake { parts } }

pub fn Shake.had_last_tap(self) -> Bool { @uncovered == @parts }

// Whether all that's left is a tap for each part.
pub fn Shake.is_poised(self) -> Bool { @effort >= full_effort }

// How far along a grain is, which waits for this part's tap or for none. One that waits for none is
// done by 1, so any part's progress will do for it.
pub fn Shake.progress_for(self, waits_for: Int?) -> F64 { @progress[waits_for else 0] }

pub fn Shake.apply(edit self, gesture: Gesture) {
  // A tap uncovers one part, however soon it comes, and no amount of rocking gives one away.
  spec uncovers = gesture is :tap(_) and old @is_poised() and not old @had_last_tap()
  claim @uncovered == old @uncovered + (if uncovers { 1 } else { 0 }) and @parts == old @parts

  // No gesture goes unfelt.
  claim match gesture {
    :lean(by) => identical(@lean, basket.limited_lean(by))
    :tap(at) => identical(@knock, some(Knock { at, age: 0 })) and @agitation == 1.0
  }

  match gesture {
    :lean(by) => @lean = basket.limited_lean(by)
    :tap(at) => {
      if @is_poised() and not @had_last_tap() { @uncovered += 1 }
      if @had_last_tap() { @lean = Vector {} }
      @effort += tap_effort
      @agitation = 1.0
      @knock = Knock { at }
    }
  }
}

pub fn Shake.advance(edit self) {
  claim @uncovered == old @uncovered and @parts == old @parts

  @follow_hand()
  @effort += @velocity.length()
  @agitation = max(@agitation * 0.8 - 0.02, min(@velocity.length() / 22.0, 1.0))

  for part in 0..most_parts {
    earned = if part < @uncovered { final_progress } else { min(@effort / full_effort, 1.0) }
    @progress[part] = min(@progress[part] + max((earned - @progress[part]) * 0.14, 0.02), earned)
  }

  if edit @knock is some(knock) { knock.age += 1 }
  if @knock?.age == knock_ticks { @knock = none }
}

// A claim can't make a call that edits, so claims use these two in place of the two above.
pub fn Shake.after(self, gesture: Gesture) -> Shake {
  var next = self
  next.apply(gesture)
  next
}

pub fn Shake.a_tick_later(self) -> Shake {
  var next = self
  next.advance()
  next
}

fn Shake.follow_hand(edit self) {
  gap = basket.middle + @lean - @place
  @velocity = if gap.length() < 1.0 { gap } else { gap * 0.38 }
  @place += @velocity
}

// A tap sets the basket quivering, on top of wherever it's held.
pub fn Shake.basket_at(self) -> Point {
  knock = @knock else return @place.rounded()
  quiver = -26.0 * (-0.55).powi(knock.age)
  (@place + Vector(if knock.at.x < basket.middle.x { 0.5 } else { -0.5 }, 1.0) * quiver).rounded()
}
