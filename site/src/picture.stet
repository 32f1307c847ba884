// The parts of the poster that change from frame to frame.
import ./alphabet { Stroke, Writing }
import ./chalk { Tint, Mark }
import ./frame { Frame }
import ./heap
import ./point { Point }
import ./shake { Knock }
import ./vector { Vector }

// The flour is drawn in the basket and moves with it. The crumbs and the notes are on the slate.
pub data Picture { basket_at: Point, flour: List<Mark>, crumbs: List<Mark>, notes: List<Mark> }

pub fn Picture.new(frame: Frame, knock: Knock?) -> Picture {
  // No grain fades.
  claim every mark in result.flour { mark.opacity == 1.0 }
  claim every mark in result.crumbs { mark.opacity == 1.0 }

  Picture {
    basket_at: frame.basket,
    flour: flour_marks(frame.flour),
    crumbs: crumb_marks(frame.crumbs),
    notes: chalk.lines(heap_note(frame.crumbs) + (knock.map(knock_lines) else []), :chalk, 7.5),
  }
}

// Thousands of elements would be too slow, so the grains are dealt in turn into a few paths. A
// grain's size, shape and color follow from its index, and never change.
const speck_widths = [2.8, 3.6, 4.4]
const crumb_layers = 9
const crumb_colors: List<Tint> = [:crust, :kernel, :meal]

const crumb_shapes = [
  "l6 -3 2 5 -6 3z", "l-5 -4 8 -2 2 4z", "l3 3 -5 1z", "l-8 2 1 4 7 0z", "l3 -4z",
  "l6 4 3 -5 -5 -4z", "l-7 -3z",
]

fn flour_marks(specks: [Point]) -> List<Mark> {
  List.filled_by(speck_widths.size, layer => {
    var path = ""
    for i in layer..specks.size by speck_widths.size { path.add("M{specks[i].x} {specks[i].y}h3") }

    // At this size nobody can tell a square from a circle, and it's much quicker to paint.
    Mark { path, color: :flour, width: speck_widths[layer], has_round_ends: false }
  })
}

fn crumb_marks(crumbs: [Point]) -> List<Mark> {
  List.filled_by(crumb_layers, layer => {
    var path = ""
    for i in layer..crumbs.size by crumb_layers {
      path.add("M{crumbs[i].x} {crumbs[i].y}{crumb_shapes[i % crumb_shapes.size]}")
    }

    Mark { path, color: crumb_colors[layer % crumb_colors.size], width: 9.0 }
  })
}

const arrow = "M1290,1500 Q1230,1590,1090,1596 M1124,1570 L1090,1596 L1128,1616"

// "pound again", in a small hand whose letters are 6 tall.
const pound_again = [
  "M0,0 L-0.4,10 M0,2 Q1,0,2.6,0 Q4.6,0,4.6,3 Q4.4,6,2.2,6 Q0.8,6,-0.1,4.8",
  "M9.2,0 Q6.6,0,6.6,3 Q6.6,6,9,6 Q11.4,6,11.4,3 Q11.4,0,9.2,0",
  "M13.6,0 L13.5,3.8 Q13.5,6,15.3,6 Q17,6,17.9,3.6 M18,0 L17.9,6",
  "M20.5,0 L20.3,6 M20.4,2.4 Q21.4,0,23,0 Q24.8,0,24.8,2.2 L24.7,6",
  "M31.6,1.2 Q30.8,0,29.4,0 Q27,0,26.9,3 Q26.9,6,29,6 Q30.6,6,31.6,4 M31.9,-4 L31.6,6",
  "M41.6,1.2 Q40.8,0,39.4,0 Q37,0,36.9,3 Q36.9,6,39,6 Q40.6,6,41.5,4 M41.7,0 L41.6,6",
  "M48.6,1.2 Q47.8,0,46.4,0 Q44,0,43.9,3 Q43.9,6,46,6 Q47.6,6,48.5,4 M48.7,0 L48.5,7.4 Q48.2,11.6,44.2,9.2",
  "M55.6,1.2 Q54.8,0,53.4,0 Q51,0,50.9,3 Q50.9,6,53,6 Q54.6,6,55.5,4 M55.7,0 L55.6,6",
  "M58.4,0 L58.2,6 M58.5,-2.7 L58.5,-2.3",
  "M61,0 L60.8,6 M60.9,2.4 Q61.9,0,63.5,0 Q65.3,0,65.3,2.2 L65.2,6",
]

const whole_note = alphabet.strokes_of(arrow)
  + Writing { strokes: alphabet.strokes_of(pound_again.join(" ")) }.placed(
    Vector(1190.0, 1420.0),
    6.0,
  )

// Each of the first crumbs to land adds a stroke to the note.
fn heap_note(crumbs: [Point]) -> List<Stroke> {
  whole_note.first_items(crumbs.count(crumb => crumb.y >= heap.top)).list()
}

// Short lines fly out from a tap, so that it shows in the saved poster too.
fn knock_lines(knock: Knock) -> List<Stroke> {
  reach = 30.0 + 14.0 * F64(knock.age)
  List.filled_by(7, ray => {
    heading = Vector.heading(F64(ray) * 0.9)
    [knock.at + heading * reach, knock.at + heading * (reach + 44.0 - 6.0 * F64(knock.age))]
  })
}
