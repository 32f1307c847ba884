// The coarse crumbs, which hop and wander in the basket, roll over its rim, and fall on the heap.
import math { pi }
import random { Rng }
import ./basket
import ./frame { crumb_count }
import ./heap
import ./lettering { Lettering }
import ./patch { Patch, patch_slack }
import ./point { Point }
import ./shake { Shake }
import ./vector { Vector }

const stroke_spread = 0.6
const gravity = 5.0
const fastest_slide = 45.0

// So many crumbs settle in a patch over each part that waits, and won't go until its tap.
const crumbs_per_patch = 170

// Progress stops at 1 until a part's own tap. So a patch's crumbs start to leave just past that,
// and have all set off before the flour under them catches.
const patch_leaves_from = 1.05
const patch_leaves_over = 0.5

// A crumb is due at its waypoint by this progress, which leaves the last few taps for it to settle
// there.
const arrives_by = 0.7

// A patch's crumbs may lag this much further behind at first, and that shrinks with progress. So
// they set off like the rest, and are on the patch by the pause.
const early_slack = 300.0

// This is less than 1, so that the first taps send fewer crumbs over the rim than the later ones.
const leaving_curve = 0.7

// The crumbs as they spell what's said. They're in the order that they'll leave, which is roughly
// from the front of the basket to the back.
pub fn spelling(said: Lettering) -> List<Point> {
  claim result.size == crumb_count

  var rng = random.new(5)
  said.places(crumb_count, stroke_spread)
    .map(place => (place.rounded(), rng.float() * 700.0 - place.y))
    .sorted_by(((_, turn)) => turn)
    .map(((place, _)) => place)
}

type Motion = lying | rolling | falling | landed

// Until a crumb falls, its place is for a level basket. After that it's on the slate.
data Crumb {
  place: Vector,
  start: Vector,
  // Where the shaking is taking it, until its progress reaches `leaves_at`.
  waypoint: Vector,
  // The index of the part that it lies over, if it does.
  waits_for: Int? = none,
  leaves_at: F64,
  landing: Vector,
  motion: Motion = :lying,
  velocity: Vector = Vector {},
  height: F64 = 0.0,
  rise: F64 = 0.0,
}

pub type Crumbs { all: List<Crumb>, rng: Rng } where all.size == crumb_count

pub fn Crumbs.new(starts: [Point], patches: [Patch]) -> Crumbs {
  landings = heap.places()
  early_count = crumb_count - patches.size * crumbs_per_patch
  var rng = random.new(6)
  all = List.filled_by(crumb_count, i => {
    (start, landing) = (Vector.at(starts[i]), Vector.at(landings[i]))
    if i < early_count {
      // The last of these leaves just short of 1, so none is left in the pause.
      leaves_at = 0.03 + 0.96 * (F64(i) / F64(early_count)).pow(leaving_curve)
      waypoint = start.toward(way_out(landing), 0.3 * leaves_at)
      return Crumb { place: start, start, waypoint, leaves_at, landing }
    }

    (part, turn) = ((i - early_count) / crumbs_per_patch, (i - early_count) % crumbs_per_patch)
    leaves_at = patch_leaves_from + patch_leaves_over * F64(turn) / F64(crumbs_per_patch)
    waypoint = rng.choice(patches[part].places) else start
    Crumb { place: start, start, waypoint, waits_for: part, leaves_at, landing }
  })

  Crumbs { all, rng }
}

// A place just past the front of the rim, and about above this part of the heap.
fn way_out(landing: Vector) -> Vector {
  basket.place_at(pi / 2.0 - (landing.x - basket.middle.x) / basket.half_width, 1.5)
}

// Moves the crumbs on by a tick, and returns where on the slate they would like to be.
pub fn Crumbs.advance(edit self, shake: Shake) -> List<Point> {
  claim result.size == crumb_count

  basket_at = shake.basket_at()
  for edit crumb in @all {
    match crumb.motion {
      :lying => crumb.wander(shake, edit @rng)
      :rolling => crumb.roll(basket_at, edit @rng)
      :falling => crumb.fall(edit @rng)
      :landed => {}
    }

    crumb.hop()
  }

  @all.map(crumb => crumb.on_slate(basket_at).rounded())
}

fn Crumb.wander(edit self, shake: Shake, edit rng: Rng) {
  if @height == 0.0 and rng.chance(0.06 * shake.agitation) { @rise = 6.0 + 10.0 * rng.float() }
  if shake.knock is some(knock) and knock.age == 1 { @jump_from(knock.at, edit rng) }

  progress = shake.progress_for(@waits_for)
  due = @start.toward(@waypoint, min(progress / min(@leaves_at, arrives_by), 1.0))
  jostle = Vector.scattered(edit rng) * (1.5 + 8.0 * min(progress, 0.6))
  @velocity = @velocity * 0.65 + (jostle + (due - @place) * 0.07) * shake.agitation
  @velocity -= shake.velocity * (0.2 * rng.float())
  @place += @velocity
  if @waits_for is not none {
    @slide_to_within(patch_slack + early_slack * max(1.0 - progress, 0.0), due)
  }

  @place = basket.kept_inside(@place, 0.95)
  if progress >= @leaves_at { @motion = :rolling }
}

// Jostling alone would leave a crumb short of its patch after quick taps, and rocking would throw
// it onto the letters beside.
fn Crumb.slide_to_within(edit self, slack: F64, due: Vector) {
  gap = due - @place
  @place += gap.with_length((gap.length() - slack).clamp(0.0, fastest_slide))
}

// The nearer the tap, the higher it jumps.
fn Crumb.jump_from(edit self, tap: Vector, edit rng: Rng) {
  away = @place - tap
  strength = (0.6 + 0.4 * rng.float()) / (1.0 + away.length() / 1400.0)
  @rise = max(30.0 * strength - @height * 0.3, 0.0)
  @velocity += away.with_length(7.0 * strength)
}

fn Crumb.roll(edit self, basket_at: Point, edit rng: Rng) {
  downhill = (way_out(@landing) - @place).with_length(4.2)
  @velocity = @velocity * 0.9 + downhill + Vector.scattered(edit rng) * 4.0
  @place += @velocity
  if @height == 0.0 and rng.chance(0.3) { @rise = 5.0 + 10.0 * rng.float() }

  if basket.outness(@place) > 1.0 {
    @place = basket.carried(@place, basket_at)
    @velocity = @velocity * 0.3
    @motion = :falling
  }
}

fn Crumb.fall(edit self, edit rng: Rng) {
  @velocity.y += gravity
  drop = @landing.y - @place.y
  if @velocity.y < drop {
    ticks_to_land =
      ((@velocity.y * @velocity.y + 2.0 * gravity * max(drop, 0.0)).sqrt() - @velocity.y) / gravity
    @place += Vector((@landing.x - @place.x) / (ticks_to_land + 1.0), @velocity.y)
  } else {
    @place = @landing
    @rise = 4.0 + 10.0 * rng.float()
    @motion = :landed
  }
}

fn Crumb.hop(edit self) {
  @height = max(@height + @rise, 0.0)
  @rise = if @height > 0.0 { @rise - gravity } else { 0.0 }
}

fn Crumb.on_slate(self, basket_at: Point) -> Vector {
  ground = if @motion is :lying | :rolling { basket.carried(@place, basket_at) } else { @place }
  ground - Vector(0.0, @height)
}
