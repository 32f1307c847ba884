// The compression that GIF uses for a picture's pixels.
import cursor/low_bits

// Each pixel is one of 16 colors.
pub const pixel_bits = 4
pub const color_count = 1 << pixel_bits

const clear_code = color_count
const end_code = clear_code + 1
const code_limit = 4096

// Gives a code to each run of pixels that has been seen.
type Dictionary {
  // For each code and color, the code of that run with one more pixel, or 0 if it has none.
  longer: List<u16> = List.filled(code_limit * color_count, u16(0)),
  next_code: Int = end_code + 1,
  code_bits: Int = pixel_bits + 1,
}

fn Dictionary.learn(edit self, run: Int, pixel: Int) {
  @longer[run * color_count + pixel] = u16(@next_code)
  if @next_code == 1 << @code_bits { @code_bits += 1 }
  @next_code += 1
}

pub fn compress(pixels: [u8]) -> List<u8> {
  require not pixels.is_empty()

  var output = low_bits.Writer(), dictionary = Dictionary {}, run = Int(pixels[0])
  output.put(clear_code, dictionary.code_bits)
  for pixel in pixels[1..] {
    longer = dictionary.longer[run * color_count + pixel]
    if longer != 0 {
      run = longer
    } else {
      end_run(edit output, edit dictionary, run, pixel)
      run = pixel
    }
  }

  end_run(edit output, edit dictionary, run, 0)
  output.put(end_code, dictionary.code_bits)
  output.finish()
}

fn end_run(edit output: low_bits.Writer, edit dictionary: Dictionary, run: Int, next_pixel: Int) {
  output.put(run, dictionary.code_bits)
  if dictionary.next_code < code_limit {
    dictionary.learn(run, next_pixel)
  } else {
    output.put(clear_code, dictionary.code_bits)
    dictionary = Dictionary {}
  }
}
