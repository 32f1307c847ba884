// The way back to the opening. Crumbs are tossed from wherever they are to their letters, and the
// flour is shaken loose again. If the basket is shaken meanwhile, each grain makes for the place
// that the shaking would have taken it to.
import ./frame { Frame, crumb_count, flour_count, longest_step }
import ./point { Point }
import ./vector { Vector, eased }

// It takes 20 steps to cross the poster.
pub type GatheringTicks = u8 where it >= 20

pub type Gathering { from: Frame, opening: Frame, ticks: GatheringTicks, ticks_left: u8 }

pub fn Gathering.new(from: Frame, opening: Frame, ticks: GatheringTicks) -> Gathering {
  Gathering { from, opening, ticks, ticks_left: ticks }
}

// Moves on by a tick, and returns where everything would like to be. `goal` is where it would be
// if it had never been away.
pub fn Gathering.advance(edit self, take goal: Frame) -> Frame {
  if @ticks_left == 0 { return goal }
  @ticks_left -= 1
  share = 1.0 - F64(@ticks_left) / F64(@ticks)
  wanted = Frame {
    basket: goal.basket,
    crumbs: List.filled_by(crumb_count, i => {
      tossed(@from.crumbs[i], @opening.crumbs[i], goal.crumbs[i], i, share)
    }),
    flour: List.filled_by(flour_count, i => {
      loosened(@from.flour[i], @opening.flour[i], goal.flour[i], share)
    }),
  }

  wanted.kept_near(goal, Int(@ticks_left) * longest_step)
}

fn loosened(from: Point, home: Point, goal: Point, share: F64) -> Point {
  if from == home { return goal }
  Vector.at(from).toward(Vector.at(goal), eased(share * 1.6)).rounded()
}

// The last crumb to fall is on top of the heap, so it's the first to go. One that hasn't far to
// travel goes at once, which keeps the letters up with someone's typing. The pace is set by its
// home in the opening, since its goal may be moving.
fn tossed(from: Point, home: Point, goal: Point, index: Int, share: F64) -> Point {
  if from == home { return goal }
  (start, end) = (Vector.at(from), Vector.at(goal))
  farness = min((Vector.at(home) - start).length() / 900.0, 1.0)
  delay = 0.5 * farness * (1.0 - F64(index) / F64(crumb_count))
  along = ((share - delay) / (0.25 + 0.25 * farness)).clamp(0.0, 1.0)
  lift = 1100.0 * farness * farness * along * (1.0 - along)
  (start.toward(end, along) - Vector(0.0, lift)).rounded()
}
