import ./png_samples { chunk, header, png_of }

fn source_of(chunks: [List<u8>]) -> AlphaSource { read_contents(png_of(chunks)).source }

test "the pixel data is joined, and optional chunks are skipped" {
  file = png_of([header(3, 2, 8, 6), chunk("tEXt", "hi"), chunk("IDAT", "ab"), chunk("IDAT", "c")])
  expect read_contents(file) == Contents {
    header: Header { width: 3, height: 2, depth: 8, color: :rgb_alpha, is_interlaced: false },
    source: :last_channel,
    compressed: ['a', 'b', 'c'],
  }
}

test "tRNS gives a palette's opacities, or the color that's clear" {
  expect source_of([header(1, 1, 2, 3), chunk("PLTE", "rgbrgbrgb"), chunk("tRNS", [0, 7])])
    == :palette([0, 7, 255])
  expect source_of([header(1, 1, 16, 2), chunk("tRNS", [0, 1, 1, 0, 0, 3])])
    == :clear_color([1, 256, 3])
  expect source_of([header(1, 1, 4, 0), chunk("tRNS", [255, 255])]) == :clear_color([15])
  expect source_of([header(1, 1, 8, 2)]) == :opaque
}

test "each kind of damage is named" {
  (gray, indexed, one_color) = (header(1, 1, 8, 0), header(1, 1, 8, 3), chunk("PLTE", "rgb"))
  expect source_of([]) fails PngError.bad_header
  expect source_of([header(0, 1, 8, 0)]) fails PngError.bad_header
  expect source_of([header(1, 1 << 31, 8, 0)]) fails PngError.bad_header
  expect source_of([header(1, 1, 4, 6)]) fails PngError.bad_header
  expect source_of([header(1, 1, 8, 5)]) fails PngError.bad_header
  expect source_of([header(1, 1, 8, 0, 2)]) fails PngError.bad_header
  expect source_of([gray, chunk("NEWS", [])]) fails PngError.unknown_chunk
  expect source_of([gray, chunk("IDAT", []), chunk("tRNS", "ab")]) fails PngError.bad_order
  expect source_of([gray, chunk("acTL", [])]) fails PngError.animated
  expect source_of([indexed]) fails PngError.bad_palette
  expect source_of([indexed, chunk("PLTE", "rg")]) fails PngError.bad_palette
  expect source_of([indexed, one_color, one_color]) fails PngError.bad_palette
  expect source_of([indexed, one_color, chunk("tRNS", "ab")]) fails PngError.bad_transparency
  expect source_of([gray, chunk("tRNS", "a")]) fails PngError.bad_transparency
  expect source_of([gray, chunk("tRNS", "ab"), chunk("tRNS", "ab")]) fails PngError.bad_transparency
}

// libpng ignores such a chunk, so a game would draw the pixels that it calls clear.
test "a tRNS chunk with more colors than the depth can name is refused" {
  chunks = [header(1, 1, 1, 3), chunk("PLTE", "rgbrgbrgb"), chunk("tRNS", [0, 0, 0])]
  expect source_of(chunks) fails PngError.bad_transparency
}

// Decoders drop the colors that the depth can't name, so those only matter if tRNS lists them.
test "a palette and its tRNS chunk are accepted exactly when decoders would use them" {
  sizes = [0, 1, 2, 3, 4, 5, 15, 16, 17, 255, 256, 257]
  (depth, colors, listed) = (each(1, 2, 4, 8), each(sizes), each(sizes))
  chunks = [
    header(1, 1, u8(depth), 3),
    chunk("PLTE", "rgb".repeat(colors)),
    chunk("tRNS", List.filled(listed, u8(7))),
  ]

  if colors is not 1..=256 {
    expect source_of(chunks) fails PngError.bad_palette
  } else if listed > colors or listed > 2.pow(depth) {
    expect source_of(chunks) fails PngError.bad_transparency
  } else {
    expect source_of(chunks)
      == :palette(List.filled_by(colors, i => if i < listed { u8(7) } else { 255 }))
  }
}

test "a file that's cut or has a bit flipped anywhere is refused" {
  var file = png_of([header(3, 2, 8, 6), chunk("IDAT", "abc")])
  at = each(0..file.size)
  expect read_contents(file[..at]) fails PngError(_)
  file[at] ^= u8(1) << each(0..8)
  expect read_contents(file) fails PngError(_)
}
