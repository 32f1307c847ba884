// Where everything is at one moment, and the only ways in which it can get somewhere else. The
// physics proposes each frame, and the functions here decide how much of that is allowed.
import ./point { Point }
import ./vector { Vector }

pub const crumb_count = 1200
pub const flour_count = 7200

// Nothing moves further than this in one tick, across or down.
pub const longest_step = 100

// A grain is nothing but a place in one of these lists, so it has no way to fade. The crumbs'
// places are on the slate. The flour rides in the basket, so its places are for a level basket.
pub data Frame { basket: Point, crumbs: List<Point>, flour: List<Point> }
  where crumbs.size == crumb_count and flour.size == flour_count

// Whether everything could get from this frame to the other in so many ticks.
pub spec fn Frame.is_within(self, ticks: Int, other: Frame) -> Bool {
  @is_near(other, ticks * longest_step)
}

// Whether nothing is further than `reach` from its place in the other frame.
pub spec fn Frame.is_near(self, other: Frame, reach: Int) -> Bool {
  @basket.is_near(other.basket, reach)
    and (every i in 0..crumb_count { @crumbs[i].is_near(other.crumbs[i], reach) })
    and (every i in 0..flour_count { @flour[i].is_near(other.flour[i], reach) })
}

// The next frame, which is as close to the wanted one as a tick allows.
pub fn Frame.step_toward(self, wanted: Frame) -> Frame {
  claim result.is_within(1, self)
  claim if wanted.is_within(1, self) { result == wanted }

  wanted.kept_near(self, longest_step)
}

// The same, but nothing strays so far that it couldn't reach the goal in the ticks that are left.
pub fn Frame.step_homeward(self, wanted: Frame, goal: Frame, ticks_left: u8) -> Frame {
  proved require @is_within(ticks_left + 1, goal)
  claim result.is_within(1, self)
  claim result.is_within(ticks_left, goal)
  claim if ticks_left == 0 { result == goal }

  wanted.kept_near(goal, Int(ticks_left) * longest_step).kept_near(self, longest_step)
}

pub fn Frame.kept_near(self, anchor: Frame, reach: Size) -> Frame {
  Frame {
    basket: @basket.kept_near(anchor.basket, reach),
    crumbs: List.filled_by(crumb_count, i => @crumbs[i].kept_near(anchor.crumbs[i], reach)),
    flour: List.filled_by(flour_count, i => @flour[i].kept_near(anchor.flour[i], reach)),
  }
}

// What to show between two ticks, on a screen that's faster than they are.
pub fn Frame.blended(self, next: Frame, share: F64) -> Frame {
  Frame {
    basket: between(@basket, next.basket, share),
    crumbs: List.filled_by(crumb_count, i => between(@crumbs[i], next.crumbs[i], share)),
    flour: List.filled_by(flour_count, i => between(@flour[i], next.flour[i], share)),
  }
}

fn between(from: Point, to: Point, share: F64) -> Point {
  if from == to { to } else { Vector.at(from).toward(Vector.at(to), share).rounded() }
}
