// A plain GIF reader, which shares no code with the writer that it checks.
import cursor/low_bits

// `pixels` is the whole picture as it shows during this frame.
pub data Still { pixels: List<u8>, hundredths: Int }

pub data Animation {
  size: Int,
  colors: List<u8>,
  loops_forever: Bool = false,
  stills: List<Still> = [],
}

// What shows this long after the start.
pub fn Animation.still_at(self, hundredths: Int) -> Still {
  var ends_at = 0
  for still in @stills {
    ends_at += still.hundredths
    if ends_at > hundredths { return still }
  }

  panic("the animation is over by then")
}

pub fn read_gif(file: [u8]) -> Animation {
  expect file.starts_with("GIF89a") and number_at(file, 6) == number_at(file, 8)
  var at = 13 + 3 * (2 << Int(file[10] & 7))
  var animation = Animation { size: number_at(file, 6), colors: file[13..at].list() }
  var screen = List.filled(animation.size * animation.size, u8(255)), control = List<u8>()
  while file[at] != 0x3b {
    start = at
    at += if file[start] == 0x21 { 2 } else { 11 }
    body = read_blocks(file, edit at)
    if file[start] == 0x2c {
      pixels = decompress(body, file[start + 10])
      expect number_at(file, start + 1) == 0 and number_at(file, start + 3) == 0
      expect number_at(file, start + 5) == animation.size and control[0] == 0b101
      expect pixels.size == animation.size * number_at(file, start + 7)
      for i, pixel in pixels {
        if pixel != control[3] { screen[i] = pixel }
      }

      animation.stills.push(Still { pixels: copy screen, hundredths: number_at(control, 1) })
    } else if file[start + 1] == 0xf9 {
      control = body
    } else {
      animation.loops_forever = body.starts_with("NETSCAPE2.0") and number_at(body, 12) == 0
    }
  }

  animation
}

fn number_at(bytes: [u8], at: Int) -> Int { Int(bytes[at]) + 256 * Int(bytes[at + 1]) }

fn read_blocks(file: [u8], edit at: Int) -> List<u8> {
  var body = List<u8>()
  while file[at] != 0 {
    body.extend(file[at + 1..at + 1 + file[at]])
    at += 1 + Int(file[at])
  }

  at += 1
  body
}

pub fn decompress(bytes: [u8], pixel_bits: Int) -> List<u8> {
  clear = 1 << pixel_bits
  var input = low_bits.reader(bytes), pixels = List<u8>(), width = pixel_bits + 1

  // Where the run of each code since the last clear began. A new code is one run and a pixel more.
  var starts = List<Int>()
  loop {
    code = input.unsigned(width)
    if code == clear + 1 { return pixels }
    if code == clear {
      starts.clear()
      width = pixel_bits + 1
      continue
    }

    starts.push(pixels.size)
    if code < clear {
      pixels.push(u8(code))
    } else {
      for i in starts[code - clear - 2]..=starts[code - clear - 1] { pixels.push(pixels[i]) }
    }

    if clear + 1 + starts.size == 1 << width and width < 12 { width += 1 }
  }
}
