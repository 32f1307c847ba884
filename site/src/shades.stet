// The few colors that a saved poster has, and which of them is nearest to any other.
import ./chalk { Tint }
import ./gif { Rgb }

pub const all: List<Rgb> = Tint.all.flat_map(tint => opacities(tint).map(it => on_slate(tint, it)))

// How thickly each chalk can lie on the slate. Every extra shade makes the file larger, so the
// only faint one is the weave's.
table opacities(tint: Tint) -> List<F64> {
  :chalk => [0.27, 0.6]
  :straw => [0.1, 0.45, 0.8]
  :leaf  => [0.55]
  :crust => [0.5, 1.0]
  else   => [1.0]
}

fn on_slate(tint: Tint, opacity: F64) -> Rgb {
  Rgb {
    red: mixed(Tint.slate.red, tint.red, opacity),
    green: mixed(Tint.slate.green, tint.green, opacity),
    blue: mixed(Tint.slate.blue, tint.blue, opacity),
  }
}

fn mixed(under: u8, over: u8, opacity: F64) -> u8 {
  u8((F64(under) + (F64(over) - F64(under)) * opacity + 0.5).to_int_clamped(0, 255))
}

const unknown = u8(255)

// Remembers the nearest shade to each color that it has seen, going by 6 bits of each channel.
pub type Matcher { known: List<u8> }

pub fn Matcher.new() -> Matcher { Matcher { known: List.filled(1 << 18, unknown) } }

// Takes four bytes for each pixel, as a canvas gives them, and returns indexes into `all`.
pub fn Matcher.shades_of(edit self, rgba: [u8]) -> List<u8> {
  var shades = List.filled(rgba.size / 4, u8(0))
  for i in 0..shades.size {
    (red, green, blue) = (rgba[4 * i], rgba[4 * i + 1], rgba[4 * i + 2])
    slot = Int(red >> 2) * 4096 + Int(green >> 2) * 64 + Int(blue >> 2)
    if @known[slot] == unknown { @known[slot] = nearest(red, green, blue) }
    shades[i] = @known[slot]
  }

  shades
}

fn nearest(red: Int, green: Int, blue: Int) -> u8 {
  best = all.find_min_by(
    it => (red - it.red).pow(2) + (green - it.green).pow(2) + (blue - it.blue).pow(2)
  )
  u8(best else panic("there are shades"))
}
