// The fine flour, which starts mixed with the crumbs and catches in the weave as it's shaken.
import random { Rng }
import ./alphabet { letter_height }
import ./basket
import ./frame { flour_count }
import ./lettering { Lettering }
import ./part { Part }
import ./point { Point }
import ./shake { Shake, final_progress }
import ./vector { Vector, eased }

const stroke_spread = 0.5
const specks_per_column = 80
const loose_count = 2400

// The letters that don't wait catch by the eighth tap, or sooner if they're less of the message
// than this.
const shortest_lead = 0.6

// Halfway to its letters, a part's haze could lie thick on other letters, and away from its crumbs.
// So it goes this share of the rest of the way while it waits.
const waiting_head_start = 0.6

// The flour before any shaking. Some lies among the crumbs, and the rest is dusted evenly.
pub fn dusting(said: Lettering) -> List<Point> {
  claim result.size == flour_count

  var rng = random.new(2)
  loose = List.filled_by(loose_count, _ => {
    spot = Vector.scattered(edit rng) * 0.86 + Vector.scattered(edit rng) * 0.1
    basket.middle + Vector(spot.x * basket.half_width, spot.y * basket.half_height)
  })

  (loose + said.places(flour_count - loose_count, 0.9)).map(place => place.rounded())
}

data Speck {
  start: Vector,
  goal: Vector,
  // It strays this way on its journey, so that a letter is a haze until it has nearly caught.
  detour: Vector,
  // The index of the part that its goal is in, if any.
  waits_for: Int?,
  // It reaches its goal when its progress comes to this.
  caught_at: F64,
  drift: Vector = Vector {},
}

pub type Flour { specks: List<Speck>, rng: Rng } where specks.size == flour_count

pub fn Flour.new(said: Lettering, meant: Lettering) -> Flour {
  starts = dusting(said).map(Vector.at)
  goals = meant.places(flour_count, stroke_spread)
  partners = paired(starts, goals)
  var rng = random.new(3)
  specks = List.filled_by(flour_count, i => {
    share = (F64(partners[i]) + 0.5) / F64(flour_count)
    waits_for = meant.parts.find_where(part => part.from <= share < part.to)
    detour = Vector.scattered(edit rng) * (meant.scale * letter_height)
    luck = rng.float()
    Speck {
      start: starts[i],
      goal: goals[partners[i]],
      detour,
      waits_for,
      caught_at: if waits_for is none {
        catching_time(share, meant.parts, luck)
      } else {
        final_progress - 0.25 * luck
      },
    }
  })

  Flour { specks, rng }
}

// Where each speck ends up.
pub fn Flour.caught(self) -> List<Point> { @specks.map(speck => speck.goal.rounded()) }

// Moves the flour on by a tick, and returns where it would like to be.
pub fn Flour.advance(edit self, shake: Shake) -> List<Point> {
  claim result.size == flour_count

  for edit speck in @specks {
    if shake.agitation == 0.0 or shake.progress_for(speck.waits_for) >= speck.caught_at { continue }
    jostle = Vector(@rng.float() - 0.5, @rng.float() - 0.5) * 20.0 - speck.drift * 0.08
    speck.drift += jostle * shake.agitation - shake.velocity * (0.7 * @rng.float())
  }

  @specks.map(speck => speck.place(shake.progress_for(speck.waits_for)).rounded())
}

fn Speck.place(self, progress: F64) -> Vector {
  if progress >= @caught_at { return @goal }

  along = eased(progress / @caught_at)
  straying = @detour * (4.0 * along * (1.0 - along)) + @drift * (1.0 - along * along)

  head_start = if @waits_for is not none { waiting_head_start * eased(progress) } else { 0.0 }
  traveled = along + (1.0 - along) * head_start
  basket.kept_inside(@start.toward(@goal, traveled) + straying, 0.97)
}

// Letters that don't wait catch in the order that they're read, with no gap where a part is.
// `share` is how far through the message a speck is.
fn catching_time(share: F64, parts: [Part], luck: F64) -> F64 {
  passed = share - parts.filter(part => part.to <= share).sum(part => part.to - part.from)
  lead = 1.0 - parts.sum(part => part.to - part.from)
  (0.55 + 0.45 * passed / max(lead, shortest_lead)) * (1.0 - 0.2 * luck)
}

// For each start, the index of a goal in the same part of the basket. Each goal is used once.
fn paired(starts: [Vector], goals: [Vector]) -> List<Int> {
  goal_order = by_columns(goals)
  var partners = List.filled(starts.size, 0)
  for rank, start in by_columns(starts) { partners[start] = goal_order[rank] }
  partners
}

// The places' indexes, going down each column in turn from the left.
fn by_columns(places: [Vector]) -> List<Int> {
  from_left = List.filled_by(places.size, i => Int(i)).sorted_by(i => places[i].x)
  var order = List<Int>()
  for column in from_left.chunks(specks_per_column) {
    order.append(column.sorted_by(i => places[i].y))
  }

  order
}
