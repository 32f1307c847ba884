// Where crumbs lie over a part that waits. That depends on the part's width, and not on its
// letters.
import ./alphabet { letter_gap, letter_height, word_gap }
import ./ink { places_along }
import ./lettering { Lettering }
import ./part { Run }
import ./vector { Vector }

// The crumbs of a patch may stray this far from their places.
pub const patch_slack = 6.0

// No part of a crumb is drawn further than this from where it lies.
const crumb_reach = 15.0

// These three are in the alphabet's units. The first is how far a patch may reach past its part.
const longest_overhang = 3.0

// An accent on the line below comes this close to the middle of a line.
const headroom = 7.3

// Flour strays half of this from its stroke, and the rest is left bare.
const air = 1.0

pub data Patch { places: List<Vector> }

// One for each part, in reading order.
pub fn patches_over(meant: Lettering) -> List<Patch> {
  meant.parts.map(part => Patch {
    places: part.runs.flat_map(run => places_over(run, meant.scale)),
  })
}

// A band with round ends, which keeps clear of all other letters. Where there's little room it
// shrinks to a spot, since a narrow upright patch would read as an I.
fn places_over(run: Run, scale: F64) -> List<Vector> {
  left = run.left.x - overhang(run.starts_mid_word, scale)
  right = run.right.x + overhang(run.ends_mid_word, scale)
  (middle, half_width) = (Vector((left + right) / 2.0, run.left.y), max(right - left, 0.0) / 2.0)
  radius = min(half_width, min(0.5 * letter_height * scale, room_in(headroom, scale)))
  along = Vector(half_width - radius, 0.0)

  // A part may have several lines, which share its crumbs by their widths.
  count = 100 + half_width.to_int_clamped(0, 1000)
  places_along([[middle - along, middle + along]], count, radius)
}

fn overhang(is_mid_word: Bool, scale: F64) -> F64 {
  min(room_in(if is_mid_word { letter_gap } else { word_gap }, scale), longest_overhang * scale)
}

// How far a crumb's place may be into a gap, without its touching the stroke on the other side.
fn room_in(gap: F64, scale: F64) -> F64 { (gap - air) * scale - crumb_reach - patch_slack }
