// Reads the opacity of each pixel of a PNG. Colors are only decoded where opacity depends on them.
must not panic

import gzip
import ./picture { Picture }
import ./png_chunks {
  AlphaSource, Depth, Header, PngError, has_header, pixel_data, read_contents, signature,
}

// A grid of the picture's pixels that's stored as a picture of its own: its first column and row,
// and the distances between them.
data Pass { x: u8, y: u8, step_x: Step, step_y: Step }
type Step = Int where 1 <= it <= 8

const single_pass: [Pass] = [Pass { x: 0, y: 0, step_x: 1, step_y: 1 }]

const interlaced_passes: [Pass] = [
  Pass { x: 0, y: 0, step_x: 8, step_y: 8 },
  Pass { x: 4, y: 0, step_x: 8, step_y: 8 },
  Pass { x: 0, y: 4, step_x: 4, step_y: 8 },
  Pass { x: 2, y: 0, step_x: 4, step_y: 4 },
  Pass { x: 0, y: 2, step_x: 2, step_y: 4 },
  Pass { x: 1, y: 0, step_x: 2, step_y: 2 },
  Pass { x: 0, y: 1, step_x: 1, step_y: 2 },
]

fn Pass.columns(self, header: Header) -> Int { (header.width - @x).ceil_div(@step_x) }

fn Pass.rows(self, header: Header) -> Int { (header.height - @y).ceil_div(@step_y) }

// The size of a stored row, with the byte that names its filter.
fn Pass.row_size(self, header: Header) -> Int {
  1 + (@columns(header) * header.color.channels * header.depth).ceil_div(8)
}

// Small pictures have no pixels in some passes, which aren't stored.
fn Pass.is_stored(self, header: Header) -> Bool { @x < header.width and @y < header.height }

spec fn Pass.size(self, header: Header) -> Int { @rows(header) * @row_size(header) }

pub fn is_png(file: [u8]) -> Bool { file.starts_with(signature) }

pub fn decode(file: [u8]) -> Picture {
  claim if succeeds { pixel_data(file) is not none }
  claim if succeeds {
    any header: Header {
      has_header(file, header) and (header.width, header.height) == (result.width, result.height)
    }
  }

  contents = read_contents(file)
  header = contents.header
  passes = (if header.is_interlaced { interlaced_passes } else { single_pass }).filter(
    pass => pass.is_stored(header)
  )

  // The pixels get their memory only once the file has shown that it really holds them.
  stored = inflate(contents.compressed, header, passes)
  var alpha = List.filled(header.width * header.height, u8(0)), at = 0
  for done, pass in passes {
    invariant 0 <= at and at + passes[done..].sum(each => each.size(header)) == stored.size

    prove every each in passes { each.size(header) >= 0 }
    prove passes[done + 1..].sum(each => each.size(header)) >= 0
    end = at + pass.rows(header) * pass.row_size(header)
    read_pass(stored[at..end], pass, header, contents.source, edit alpha)
    at = end
  }

  Picture { width: header.width, height: header.height, alpha }
}

fn inflate(compressed: [u8], header: Header, passes: [Pass]) -> List<u8> {
  proved require passes.size <= interlaced_passes.size
  claim if succeeds { result.size == passes.sum(pass => pass.size(header)) }

  var expected: i128 = 0
  for done, pass in passes {
    invariant expected == passes[..done].sum(each => each.size(header))
      and -done * (1 << 70) <= expected <= done * (1 << 70)

    expected += i128(pass.rows(header)) * pass.row_size(header)
  }

  size = Size.of(expected) else fail PngError.bad_pixels
  stored = gzip.decompress(compressed, max_output: size, format: :zlib) catch _ {
    fail PngError.bad_pixels
  }

  if stored.size != size { fail PngError.bad_pixels }
  stored
}

fn read_pass(stored: [u8], pass: Pass, header: Header, source: AlphaSource, edit alpha: [u8]) {
  proved require pass.is_stored(header), stored.size == pass.size(header), source.suits(header)
  proved require alpha.size == header.width * header.height

  // A filter predicts each byte from the same byte of nearby pixels. So an alpha channel can be
  // unfiltered by itself, which for RGBA is a quarter of the work.
  (columns, depth) = (pass.columns(header), Int(header.depth))
  pixel_size = (header.color.channels * depth).ceil_div(8)
  kept_size = if source is :last_channel { depth / 8 } else { pixel_size }
  size = if source is :last_channel { columns * kept_size } else { pass.row_size(header) - 1 }

  var row = List.filled(size, u8(0)), above = List.filled(size, u8(0))
  row_size = pass.row_size(header)
  for index in 0..pass.rows(header) {
    (line, y) = (stored[index * row_size..(index + 1) * row_size], pass.y + index * pass.step_y)
    prove y < header.height and pass.x + (columns - 1) * pass.step_x < header.width
    keep_last_bytes(line[1..], pixel_size, kept_size, edit row)
    unfilter(line[0], kept_size, above, edit row)
    start = y * header.width + pass.x
    if source is :last_channel and depth == 8 and pass.step_x == 1 {
      alpha[start..start + columns].copy_from(row)
    } else {
      for x in 0..columns {
        alpha[start + x * pass.step_x] = alpha_at(row, x, header.depth, source)
      }
    }

    swap(edit row, edit above)
  }
}

// Copies the last `kept_size` bytes of each pixel.
fn keep_last_bytes(pixels: [u8], pixel_size: Int, kept_size: Int, edit kept: [u8]) {
  proved require 1 <= kept_size <= pixel_size <= 8
  proved require if kept_size == pixel_size {
    pixels.size == kept.size
  } else {
    kept.size / kept_size * pixel_size <= pixels.size
  }

  if kept_size == pixel_size { return kept.copy_from(pixels) }
  for byte in 0..kept_size {
    offset = pixel_size - kept_size + byte
    for x in 0..kept.size / kept_size {
      kept[x * kept_size + byte] = pixels[x * pixel_size + offset]
    }
  }
}

// Adds back the prediction that the filter took from each byte. A pixel has `step` bytes.
fn unfilter(filter: u8, step: Int, above: [u8], edit row: [u8]) {
  require above.size == row.size, 1 <= step <= row.size

  match filter {
    0 => {}
    1 => for i in step..row.size { row[i] = row[i] +% row[i - step] }
    2 => for i in 0..row.size { row[i] = row[i] +% above[i] }
    3 => {
      for i in 0..step { row[i] = row[i] +% above[i] / 2 }
      for i in step..row.size { row[i] = row[i] +% u8((Int(row[i - step]) + above[i]) / 2) }
    }
    4 => {
      for i in 0..step { row[i] = row[i] +% above[i] }
      for i in step..row.size {
        row[i] = row[i] +% paeth(row[i - step], above[i], above[i - step])
      }
    }
    else => fail PngError.bad_pixels
  }
}

// Returns whichever neighbor is nearest to `left + above - corner`.
fn paeth(left: u8, above: u8, corner: u8) -> u8 {
  from_left = (Int(above) - corner).abs()
  from_above = (Int(left) - corner).abs()
  from_corner = (Int(left) + above - 2 * Int(corner)).abs()
  if from_left <= min(from_above, from_corner) { return left }
  if from_above <= from_corner { above } else { corner }
}

fn alpha_at(row: [u8], x: Int, depth: Depth, source: AlphaSource) -> u8 {
  proved require 0 <= x, depth is 1 | 2 | 4 | 8 | 16
  proved require (x + 1) * (if source is :clear_color(key) { key.size } else { 1 }) * depth
    <= 8 * row.size

  match source {
    :opaque => 255
    :last_channel => if depth == 8 { row[x] } else { narrowed(sample(row, x, depth)) }
    :palette(alphas) => alphas.get(sample(row, x, depth)) else fail PngError.bad_palette
    :clear_color(key) => {
      for channel, clear in key {
        if sample(row, x * key.size + channel, depth) != clear { return 255 }
      }

      0
    }
  }
}

// Samples of less than a byte are packed from its highest bit down.
fn sample(row: [u8], index: Int, depth: Depth) -> u16 {
  proved require 0 <= index, (index + 1) * depth <= 8 * row.size, depth is 1 | 2 | 4 | 8 | 16

  if depth == 16 { return row.load_be16(2 * index) }
  bit = index * depth
  u16((Int(row[bit / 8]) >> (8 - Int(depth) - bit % 8)) & ((1 << Int(depth)) - 1))
}

// Turns a 16-bit opacity into a byte. Rounding would hide a faint pixel, or call one solid that
// isn't quite.
fn narrowed(alpha: u16) -> u8 {
  claim (result == 0) == (alpha == 0)
  claim (result == 255) == (alpha == 65_535)

  match alpha {
    0 => 0
    65_535 => 255
    else => u8((alpha >> 8).clamp(1, 254))
  }
}
