// Writes a square GIF that loops forever.
import ./lzw { color_count, pixel_bits }

pub data Rgb { red: u8, green: u8, blue: u8 }

// The last color is transparent, and stands for a pixel that's the same as in the frame before.
const unchanged = u8(color_count - 1)

// A delay is counted in hundredths of a second, and has 16 bits.
const longest_delay = 60_000

pub type Gif { size: u16, bytes: List<u8>, showing: List<u8> }

pub fn Gif.new(size: u16, palette: [Rgb]) -> Gif {
  require palette.size <= unchanged

  var bytes = "GIF89a".bytes.list()
  bytes.put_le16(size)
  bytes.put_le16(size)

  // One table of colors serves every frame.
  bytes.extend([0xf0 | u8(pixel_bits - 1), 0, 0])
  for color in palette { bytes.extend([color.red, color.green, color.blue]) }
  bytes.grow_by(3 * (color_count - palette.size), 0)

  // Netscape's extension gives the number of loops, where 0 means no end.
  bytes.extend([0x21, 0xff, 11])
  bytes.extend("NETSCAPE2.0")
  bytes.extend([3, 1, 0, 0, 0])
  Gif { size, bytes, showing: List.filled(Int(size) * size, unchanged) }
}

// Each pixel is an index into the palette.
pub fn Gif.add_frame(edit self, take pixels: List<u8>, time: Duration) {
  require pixels.size == @showing.size

  var delay = time.ms() / 10
  @put_rows(@changes_to(pixels), min(delay, longest_delay))
  @showing = pixels

  // A pause of many minutes takes several frames, each of which changes nothing.
  while delay > longest_delay {
    delay -= longest_delay
    @put_rows(List.filled(@size, unchanged), min(delay, longest_delay))
  }
}

pub fn Gif.finish(take self) -> List<u8> { @bytes + [0x3b] }

// When the whole basket moves, so much changes that the plain picture compresses better.
fn Gif.changes_to(self, pixels: [u8]) -> List<u8> {
  var changes = pixels.list(), changed = 0
  for i in 0..pixels.size {
    if pixels[i] == @showing[i] { changes[i] = unchanged } else { changed += 1 }
  }

  if changed > pixels.size / 10 { pixels.list() } else { changes }
}

fn Gif.put_rows(edit self, pixels: [u8], delay: Int) {
  // The frame stays under the next one, and has a transparent color.
  @bytes.extend([0x21, 0xf9, 4, 0b101])
  @bytes.put_le16(u16(delay))
  @bytes.extend([unchanged, 0])

  // It starts at the top left corner.
  @bytes.extend([0x2c, 0, 0, 0, 0])
  @bytes.put_le16(@size)
  @bytes.put_le16(u16(pixels.size / @size))
  @bytes.extend([0, pixel_bits])

  for block in lzw.compress(pixels).chunks(255) {
    @bytes.push(u8(block.size))
    @bytes.extend(block)
  }

  @bytes.push(0)
}
