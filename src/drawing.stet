// Draws a bottle cut down its middle. Each character holds two square pixels, one above the other.
import ./slices { Slices }

// The bottle's height or its diameter, whichever is greater, takes at most this many pixels.
const pixels_across = 48

pub fn cutaway(slices: Slices) -> Text {
  widest = slices.outer.max_by(radius => radius) else return ""
  diameter = (2.0 * widest).ceil().to_int() else panic("a radius is finite")
  pixel_size = max(diameter, slices.outer.size).ceil_div(pixels_across)
  bands =
    List.filled_by(slices.outer.size.ceil_div(pixel_size), row => band(slices, row, pixel_size))
  half_width = max(pixels(widest, pixel_size), 1)

  var picture = ""
  for row in reverse 0..bands.size.ceil_div(2) {
    right_half = List.filled_by(half_width, column => {
      block(is_glass(bands, 2 * row + 1, column), is_glass(bands, 2 * row, column))
    })

    picture.add("{(right_half.reversed() + right_half).join("").trim_end()}\n")
  }

  picture
}

// The glass in one row, in pixels from the axis.
data Band { start: Int, end: Int }

// Glass is at least a pixel wide, so that a thin wall has no gaps.
fn band(slices: Slices, row: Int, pixel_size: Int) -> Band {
  var inner = F64.infinity(), outer = 0.0
  for slice in row * pixel_size..min((row + 1) * pixel_size, slices.outer.size) {
    inner = min(inner, slices.inner[slice])
    outer = max(outer, slices.outer[slice])
  }

  end = max(pixels(outer, pixel_size), 1)
  Band { start: min(pixels(inner, pixel_size), end - 1), end }
}

fn pixels(radius: F64, pixel_size: Int) -> Int {
  (radius / F64(pixel_size)).round().to_int_clamped(0, pixels_across / 2)
}

fn is_glass(bands: [Band], row: Int, column: Int) -> Bool {
  bands.get(row) is some(glass) and glass.start <= column < glass.end
}

table block(upper: Bool, lower: Bool) -> Str {
  true  | true  => "█"
  true  | false => "▀"
  false | true  => "▄"
  false | false => " "
}
