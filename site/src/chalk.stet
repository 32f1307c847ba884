// Marks, which are all that the poster is drawn with. The page shows them as SVG paths, and the
// saved animation is painted from the same ones.
import random { Rng }
import ./alphabet { Stroke }
import ./vector { Vector }

pub table Tint | red: u8 | green: u8 | blue: u8 {
  slate        | 35      | 42        | 46
  chalk        | 232     | 236       | 232
  straw        | 206     | 190       | 150
  leaf         | 160     | 190       | 150
  flour        | 255     | 250       | 236
  crust        | 204     | 126       | 58
  meal         | 232     | 164       | 80
  kernel       | 246     | 196       | 116
}

// `path` is in SVG's notation, and `dashes` has the lengths of the drawn
// parts and the gaps in turn.
pub data Mark {
  path: Text,
  color: Tint,
  width: F64,
  opacity: F64 = 1.0,
  dashes: List<F64> = [],
  has_round_ends: Bool = true,
}

pub fn path_of(strokes: [Stroke]) -> Text {
  var path = ""
  for stroke in strokes {
    for i, place in stroke {
      point = place.rounded()
      path.add("{if i == 0 { "M" } else { "L" }}{point.x} {point.y}")
    }
  }

  path
}

// Chalk skips over slate, so a line is a faint body under two thin and broken passes.
pub fn lines(strokes: [Stroke], color: Tint, width: F64, opacity: F64 = 1.0) -> List<Mark> {
  [
    Mark { path: path_of(strokes), color, width, opacity: opacity * 0.4 },
    Mark {
      path: path_of(wobbled(strokes, width * 0.35, 7)),
      color,
      width: width * 0.55,
      opacity: opacity * 0.8,
      dashes: [23.0, 7.0, 4.0, 6.0, 41.0, 9.0, 11.0, 6.0],
    },
    Mark {
      path: path_of(wobbled(strokes, width * 0.6, 8)),
      color,
      width: width * 0.35,
      opacity: opacity * 0.7,
      dashes: [2.0, 7.0, 14.0, 5.0, 1.0, 9.0],
    },
  ]
}

pub fn wobbled(strokes: [Stroke], by: F64, seed: Int) -> List<Stroke> {
  var rng = random.new(seed)
  strokes.map(stroke => stroke.map(place => place + Vector.scattered(edit rng) * by))
}
