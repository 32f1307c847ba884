import random
import ./gif_reader { Still, decompress, read_gif }

const grays: List<Rgb> = [
  Rgb { red: 1, green: 2, blue: 3 },
  Rgb { red: 250, green: 251, blue: 252 },
]

test "pixels come back as they went in" (first: u8, rest: List<u8>) {
  pixels = concat([[first], rest]).map(pixel => pixel % 16)
  expect decompress(lzw.compress(pixels), 4) == pixels
}

test "noise comes back as it went in, ending at any width of code or refilling the dictionary" {
  var rng = random.new(1)
  noise = rng.bytes(60_000).map(pixel => pixel % 16)
  for size in List.filled_by(300, i => i + 1) + [60_000] {
    expect decompress(lzw.compress(noise[..size]), 4) == noise[..size]
  }
}

test "a GIF has its colors, its frames and their times, and loops forever" {
  var gif = Gif(2, grays)
  gif.add_frame([0, 1, 1, 0], 2200ms)
  gif.add_frame([0, 1, 0, 1], 40ms)
  animation = read_gif(gif.finish())
  expect animation.loops_forever and animation.colors.starts_with([1, 2, 3, 250, 251, 252])
  expect animation.stills == [
    Still { pixels: [0, 1, 1, 0], hundredths: 220 },
    Still { pixels: [0, 1, 0, 1], hundredths: 4 },
  ]
}

test "a pause that's too long for one frame is kept in full" {
  var gif = Gif(2, grays)
  gif.add_frame([0, 1, 1, 0], 25m)
  stills = read_gif(gif.finish()).stills
  expect stills.sum(still => still.hundredths) == 150_000
  expect stills.all(still => still.pixels == [0, 1, 1, 0])
}

test "a frame that changes one pixel takes few bytes" {
  var rng = random.new(1), gif = Gif(100, grays)
  var pixels = rng.bytes(10_000).map(pixel => pixel % 2)
  gif.add_frame(pixels, 40ms)
  first_size = gif.bytes.size
  pixels[5000] = 1 - pixels[5000]
  gif.add_frame(pixels, 40ms)
  expect gif.bytes.size - first_size < 200
  expect read_gif(gif.finish()).stills[1].pixels == pixels
}
