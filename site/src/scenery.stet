// The parts of the poster that are the same in every frame: the slate, and the empty basket.
import math { pi, tau }
import random
import ./alphabet { Stroke, Writing }
import ./basket
import ./chalk { Mark }
import ./point { poster_size }
import ./vector { Vector }

pub const credit = "Sifting acorn meal is skilled, living work of Native Californian peoples."

const coil_count = 22
const stitch_spacing = 26.0

pub fn slate() -> List<Mark> { ground() + oak_sprig() + credit_line() }

// The weave is plain coiling. Every stitch is like the next, so that they make no design.
pub fn empty_basket() -> List<Mark> {
  var coils = List<Stroke>(), stitches = List<Stroke>()
  for coil in 1..=coil_count {
    (inner, outer) = (F64(coil - 1) / F64(coil_count), F64(coil) / F64(coil_count))
    coils.push(ring(outer))
    stitches.append(stitches_between(inner + 0.015, outer - 0.015, 0.12))
  }

  weave: List<Mark> = [
    Mark {
      path: chalk.path_of(chalk.wobbled(stitches, 2.0, 9)),
      color: :straw,
      width: 15.0,
      opacity: 0.095,
    },
    Mark {
      path: chalk.path_of(chalk.wobbled(coils, 2.5, 10)),
      color: :straw,
      width: 2.5,
      opacity: 0.13,
    },
  ]

  weave
    + chalk.lines(stitches_between(1.0, basket.outer_rim, 0.9), :straw, 6.0, opacity: 0.8)
    + chalk.lines([ring(1.0), ring(basket.outer_rim)], :straw, 8.0)
}

fn ring(share: F64) -> Stroke {
  List.filled_by(91, i => basket.place_at(F64(i) / 90.0 * tau, share))
}

// `slant` is how far each stitch leans, as a share of the gap to the next.
fn stitches_between(inner: F64, outer: F64, slant: F64) -> List<Stroke> {
  around = outer * pi * (basket.half_width + basket.half_height)
  count = (around / stitch_spacing).to_int_clamped(1, 1000)
  gap = tau / F64(count)
  var rng = random.new(count)
  List.filled_by(count, i => {
    angle = (F64(i) + 0.3 * rng.float()) * gap + F64(count * count)
    [basket.place_at(angle, inner), basket.place_at(angle + slant * gap, outer)]
  })
}

// What a cloth leaves behind when it wipes a slate. Only the page draws these, since they're too
// faint for a GIF's few shades.
pub fn smudges() -> List<Mark> {
  var rng = random.new(11)
  List.filled_by(7, wipe => {
    pivot = Vector(rng.float() * 1400.0 + 300.0, 750.0 + 230.0 * F64(wipe))
    streaks = List.filled_by(26, _ => {
      (radius, from) = (480.0 + 230.0 * rng.float(), -2.5 + 0.5 * rng.float())
      List.filled_by(17, i => pivot + Vector.heading(from + 0.09 * F64(i)) * radius)
    })

    Mark { path: chalk.path_of(streaks), color: :chalk, width: 11.0, opacity: 0.014 }
  })
}

fn ground() -> List<Mark> {
  hatching = alphabet.strokes_of("M250,1792 Q800,1812,1400,1790 M430,1818 Q800,1832,1180,1818")
  chalk.lines(hatching, :chalk, 5.0, opacity: 0.4)
}

const twig = "M1900,1800 Q1820,1740,1790,1620 M1838,1735 Q1790,1700,1742,1712"
const leaf = "M1790,1620 Q1776,1520,1800,1420 M1790,1620 Q1730,1600,1762,1574 Q1690,1540,1760,1522 Q1700,1470,1772,1470 Q1760,1400,1806,1388 Q1846,1420,1816,1476 Q1890,1480,1818,1530 Q1880,1556,1812,1580 Q1840,1610,1790,1620"
const acorn_cap = "M1706,1682 Q1742,1680,1742,1712 Q1756,1742,1724,1758 Q1704,1724,1706,1682 M1714,1700 L1734,1696 M1718,1722 L1738,1716 M1724,1742 L1740,1734"
const acorn = "M1704,1688 Q1620,1700,1604,1748 Q1640,1780,1720,1754 M1604,1748 L1592,1751"

fn oak_sprig() -> List<Mark> {
  chalk.lines(alphabet.strokes_of(leaf), :leaf, 7.0, opacity: 0.75)
    + chalk.lines(alphabet.strokes_of("{twig} {acorn_cap} {acorn}"), :straw, 7.0, opacity: 0.75)
}

fn credit_line() -> List<Mark> {
  writing = alphabet.write(credit.upper_ascii())
  scale = 2.75
  corner = Vector((F64(poster_size) - writing.width * scale) / 2.0, 1900.0)
  [
    Mark {
      path: chalk.path_of(writing.placed(corner, scale)),
      color: :chalk,
      width: 3.8,
      opacity: 0.85,
    },
  ]
}
