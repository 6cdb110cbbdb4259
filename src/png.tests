import random
import ./png_chunks { ColorType }
import ./png_samples { chunk, data_chunk, filtered_rows, header, png_of }

// This file's helpers are an encoder, written from the PNG standard.

// Which pass has each pixel of an 8 by 8 tile.
const tile = [
  "16462646", "77777777", "56565656", "77777777", "36463646", "77777777", "56565656", "77777777",
]

fn packed(samples: [Int], depth: Int) -> List<u8> {
  var bytes = List.filled((samples.size * depth + 7) / 8, u8(0))
  for index, value in samples {
    for bit in 0..depth {
      at = index * depth + bit
      bytes[at / 8] |= u8(((value >> (depth - 1 - bit)) & 1) << (7 - at % 8))
    }
  }

  bytes
}

// `colors` has each pixel's samples. Each row gets a random filter.
fn stored_rows(colors: [List<Int>], format: Header, edit rng: random.Rng) -> List<u8> {
  var out = List<u8>()
  for pass in (if format.is_interlaced { "1234567" } else { "*" }).bytes {
    var rows = List<List<u8>>()
    for y in 0..format.height {
      var samples = List<Int>()
      for x in 0..format.width {
        if pass == '*' or tile[y % 8][x % 8] == pass {
          samples.extend(colors[y * format.width + x])
        }
      }

      if not samples.is_empty() { rows.push(packed(samples, format.depth)) }
    }

    out.extend(filtered_rows(rows, max(format.color.channels * format.depth / 8, 1), edit rng))
  }

  out
}

test "every color type and depth reads back, with any filter and with interlacing" (
  color: ColorType,
  is_interlaced: Bool,
  has_key: Bool,
  seed: u32,
) {
  var rng = random.new(seed)
  (width, height) = (1 + rng.below(19), 1 + rng.below(11))
  depth = color.depths[rng.below(color.depths.size)]
  most = (1 << Int(depth)) - 1
  colors = List.filled_by(width * height, _ => {
    List.filled_by(color.channels, _ => [0, 1, most - 1, most, rng.below(most + 1)][rng.below(5)])
  })

  var chunks = [header(u32(width), u32(height), depth, color.code, u8(Int(is_interlaced)))].list()
  if color is :indexed {
    chunks.push(chunk("PLTE", List.filled(3 * (most + 1), u8(9))))
    chunks.push(chunk("tRNS", List.filled_by(most, index => u8(index))))
  } else if has_key and color is :gray | :rgb {
    chunks.push(chunk("tRNS", packed(colors[0], 16)))
  }

  chunks.push(
    data_chunk(stored_rows(colors, Header { width, height, depth, color, is_interlaced }, edit rng))
  )
  expected = colors.map(samples => {
    last = samples[samples.size - 1]
    u8(match color {
      :gray | :rgb => if has_key and samples == colors[0] { 0 } else { 255 }
      _ if last == most => 255
      _ if depth == 16 and last > 0 => min(max(last / 256, 1), 254)
      else => last
    })
  })

  expect decode(png_of(chunks)) == Picture { width, height, alpha: expected }
}

test "pixel data that doesn't fit the header is refused" {
  two_pixels = header(2, 1, 8, 4)
  expect decode(png_of([two_pixels, data_chunk([0, 9, 1, 9, 2])])).alpha == [1, 2]
  expect decode(png_of([two_pixels])) fails PngError.bad_pixels
  expect decode(png_of([two_pixels, chunk("IDAT", "not zlib")])) fails PngError.bad_pixels
  expect decode(png_of([two_pixels, data_chunk([0, 9, 1, 9])])) fails PngError.bad_pixels
  expect decode(png_of([two_pixels, data_chunk([0, 9, 1, 9, 2, 0])])) fails PngError.bad_pixels
  expect decode(png_of([two_pixels, data_chunk([5, 9, 1, 9, 2])])) fails PngError.bad_pixels
  expect decode(png_of([
    header(1, 1, 8, 3),
    chunk("PLTE", "rgb"),
    data_chunk([0, 1]),
  ])) fails PngError.bad_palette
}

test "a tiny file can't ask for a huge picture's memory" {
  side = u32(each(1 << 20, 0x7fff_ffff))
  expect decode(png_of([
    header(side, side, 16, 6, each(0, 1)),
    data_chunk([0]),
  ])) fails PngError.bad_pixels
}

// The checksums are right, so that the damage reaches the decoder.
test "any pixel data gives a picture or a named failure" (
  color: ColorType,
  is_interlaced: Bool,
  palette: List<u8>?,
  transparency: List<u8>?,
  seed: u32,
) {
  var rng = random.new(seed)
  (width, height) = (1 + rng.below(9), 1 + rng.below(9))
  depth = color.depths[rng.below(color.depths.size)]
  blank = List.filled(width * height, List.filled(color.channels, 0))
  var stored = stored_rows(blank, Header { width, height, depth, color, is_interlaced }, edit rng)
  for _ in 0..3 { stored[rng.below(stored.size)] = u8(rng.below(256)) }

  var chunks: List<List<u8>> = [
    header(u32(width), u32(height), depth, color.code, u8(Int(is_interlaced))),
  ]
  if palette is some(body) {
    chunks.push(chunk("PLTE", body.flat_map(gray => [gray, gray, gray])))
  }

  if transparency is some(body) { chunks.push(chunk("tRNS", body)) }
  chunks.push(data_chunk(stored))
  picture = decode(png_of(chunks)) catch PngError(_) { return }
  expect picture.width == width and picture.height == height
}
