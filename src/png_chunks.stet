// Reads a PNG file's chunks, and checks those that bear on opacity.
must not panic

import crc
import cursor
import ./picture { Side }

pub table PngError | message: Str {
  truncated        | "the PNG is cut short"
  bad_checksum     | "a PNG chunk doesn't match its checksum"
  bad_header       | "the PNG header is damaged"
  bad_order        | "the PNG's chunks are out of order"
  unknown_chunk    | "the PNG needs a kind of chunk that isn't known"
  animated         | "animated PNGs aren't supported"
  bad_palette      | "the PNG's palette is damaged, or lacks a pixel's color"
  bad_transparency | "the PNG's tRNS chunk doesn't suit its colors"
  bad_pixels       | "the PNG's pixel data is damaged"
}

pub table ColorType | code: u8 | channels: Int | depths: [u8] {
  gray              | 0        | 1             | [1, 2, 4, 8, 16]
  rgb               | 2        | 3             | [8, 16]
  indexed           | 3        | 1             | [1, 2, 4, 8]
  gray_alpha        | 4        | 2             | [8, 16]
  rgb_alpha         | 6        | 4             | [8, 16]
}

// The number of bits in a sample. A pixel has a sample for each channel.
pub type Depth = u8 where 1 <= it <= 16

pub data Header { width: Side, height: Side, depth: Depth, color: ColorType, is_interlaced: Bool }

// Where a pixel's opacity comes from.
pub type AlphaSource =
  | opaque
  | last_channel
  | palette(List<u8>)       // the opacity of each color
  | clear_color(List<u16>)  // the samples of the one color that's clear

pub data Contents { header: Header, source: AlphaSource, compressed: List<u8> }

// Whether a pixel has the samples that its opacity is taken from.
pub spec fn AlphaSource.suits(self, header: Header) -> Bool {
  header.depth is 1 | 2 | 4 | 8 | 16 and match self {
    :last_channel => header.depth >= 8
    :clear_color(key) => key.size == header.color.channels
    :opaque | :palette(_) => true
  }
}

data Chunk { name: [u8], body: [u8] }

pub const signature: [u8] = [0x89, 'P', 'N', 'G', '\r', '\n', 0x1a, '\n']

// The signature and the first chunk.
pub const header_size = 33

// Whether the file starts with this header, and its checksum is right.
pub spec fn has_header(file: [u8], header: Header) -> Bool {
  file.size >= header_size
    and file.starts_with(signature)
    and number_at(file, 8) == 13
    and file[12..16] == "IHDR"
    and (number_at(file, 16), number_at(file, 20)) == (header.width, header.height)
    and (file[24], file[25]) == (header.depth, header.color.code)
    and (file[26], file[27], Int(file[28])) == (0, 0, Int(header.is_interlaced))
    and number_at(file, 29) == crc.crc32_of(0, file[12..29])
}

// How far the chunks so far have got through the standard's order: PLTE, tRNS, and then all the
// IDAT chunks together.
pub type Stage = after_header | after_palette | after_transparency | in_pixels | after_pixels

// Returns none if a chunk of this name can't come next.
pub fn Stage.next(self, name: [u8]) -> Stage? {
  match name {
    "PLTE" => if self is :after_header { :after_palette } else { none }
    "tRNS" => if self is :after_header | :after_palette { :after_transparency } else { none }
    "IDAT" => if self is :after_pixels { none } else { :in_pixels }
    else => if self is :in_pixels { :after_pixels } else { self }
  }
}

// A name is all letters, and starts with a small one if its chunk may be skipped.
pub fn is_optional(name: [u8]) -> Bool {
  name.get(0) is some('a'..='z') and name.all(byte => byte.is_letter())
}

pub spec fn pixel_data(file: [u8]) -> [u8]? { data_from(file, header_size, :after_header) }

// The compressed pixels of the chunks from `at` up to IEND. This is none if one of those is cut
// short, has a wrong checksum, is out of order, makes the picture animated, or is neither known
// nor named as one that may be skipped.
pub spec fn data_from(file: [u8], at: Int, stage: Stage) -> [u8]? {
  decreases file.size - at

  if at < 0 or at + 8 > file.size { return none }
  (name, end) = (file[at + 4..at + 8], at + 8 + number_at(file, at))
  if end + 4 > file.size or number_at(file, end) != crc.crc32_of(0, file[at + 4..end]) {
    return none
  }

  if name == "IEND" { return some([]) }
  if name == "IDAT" and stage is not :after_pixels {
    return joined(file[at + 8..end], data_from(file, end + 4, :in_pixels))
  }

  if name == "PLTE" and stage is :after_header { return data_from(file, end + 4, :after_palette) }
  if name == "tRNS" and stage is :after_header | :after_palette {
    return data_from(file, end + 4, :after_transparency)
  }

  if name == "tRNS" or name == "acTL" or name[0] is not 'a'..='z' { return none }
  if any byte in name { byte is not 'a'..='z' | 'A'..='Z' } { return none }
  data_from(file, end + 4, if stage is :in_pixels { :after_pixels } else { stage })
}

pub spec fn joined(first: [u8], rest: [u8]?) -> [u8]? { first + try rest }

pub spec fn number_at(file: [u8], at: Int) -> Int {
  require 0 <= at, at + 4 <= file.size

  ((file[at] * 256 + file[at + 1]) * 256 + file[at + 2]) * 256 + file[at + 3]
}

pub fn read_contents(file: [u8]) -> Contents {
  claim if succeeds { result.source.suits(result.header) }
  claim if succeeds {
    has_header(file, result.header) and pixel_data(file) == result.compressed
  }

  var input = cursor.new(file.strip_prefix(signature) else fail PngError.bad_header)
  header = read_header(read_chunk(edit input))
  var palette: [u8]? = none, transparency: [u8]? = none, compressed = List<u8>()
  var stage = Stage.after_header
  loop {
    invariant input.rest.size <= file.size and input.rest == file[file.size - input.rest.size..]
    invariant pixel_data(file)
      == joined(compressed, data_from(file, file.size - input.rest.size, stage))

    spec at = file.size - input.rest.size
    chunk = read_chunk(edit input)
    spec end = at + 8 + chunk.body.size
    prove chunk.name == file[at + 4..at + 8]
      and chunk.body == file[at + 8..end]
      and number_at(file, at) == chunk.body.size
    prove number_at(file, end) == crc.crc32_of(0, file[at + 4..end])
    match chunk.name {
      "IEND" => break
      "IDAT" => compressed.extend(chunk.body)
      "PLTE" => if palette is none { palette = chunk.body } else { fail PngError.bad_palette }
      "tRNS" => {
        if transparency is not none { fail PngError.bad_transparency }
        transparency = chunk.body
      }
      // Rectangles for the first frame would crop the others.
      "acTL" => fail PngError.animated
      else => if not is_optional(chunk.name) { fail PngError.unknown_chunk }
    }

    // Decoders skip a tRNS chunk that's out of place, so a game would draw what it calls clear.
    stage = stage.next(chunk.name) else fail PngError.bad_order
  }

  Contents { header, source: alpha_source(header, palette, transparency), compressed }
}

// Reads no further than the header.
pub fn read_first_chunk(file: [u8]) -> Header {
  claim if succeeds { has_header(file, result) }

  var input = cursor.new(file.strip_prefix(signature) else fail PngError.bad_header)
  read_header(read_chunk(edit input))
}

fn read_chunk(edit input: cursor.Cursor) -> Chunk {
  spec bytes = old input.rest
  claim if succeeds {
    bytes.size >= 12 + result.body.size
      and number_at(bytes, 0) == result.body.size
      and result.name == bytes[4..8]
      and result.body == bytes[8..8 + result.body.size]
      and number_at(bytes, 8 + result.body.size) == crc.crc32_of(0, bytes[4..8 + result.body.size])
      and input.rest == bytes[12 + result.body.size..]
  }

  size = input.be32() catch _ { fail PngError.truncated }
  covered = input.bytes(4 + Int(size)) catch _ { fail PngError.truncated }
  checksum = input.be32() catch _ { fail PngError.truncated }
  if crc.crc32(0, covered) != checksum { fail PngError.bad_checksum }
  Chunk { name: covered[..4], body: covered[4..] }
}

fn read_header(chunk: Chunk) -> Header {
  body = chunk.body
  if chunk.name != "IHDR" or body.size != 13 { fail PngError.bad_header }
  width = Side.of(body.load_be32(0)) else fail PngError.bad_header
  height = Side.of(body.load_be32(4)) else fail PngError.bad_header
  color = ColorType.all.first_where(each => each.code == body[9]) else fail PngError.bad_header
  depth = Depth.of(body[8]) else fail PngError.bad_header
  (compression, filtering, interlacing) = (body[10], body[11], body[12])
  if not color.depths.has(depth) or compression != 0 or filtering != 0 or interlacing > 1 {
    fail PngError.bad_header
  }

  Header { width, height, depth, color, is_interlaced: interlacing == 1 }
}

fn alpha_source(header: Header, palette: [u8]?, transparency: [u8]?) -> AlphaSource {
  match header.color {
    // The standard forbids a tRNS chunk here. Decoders skip one, so a game would too.
    :gray_alpha | :rgb_alpha => :last_channel
    :indexed => {
      colors = palette else fail PngError.bad_palette
      if colors.size % 3 != 0 or colors.size / 3 is not 1..=256 { fail PngError.bad_palette }
      var alphas = List<u8>()
      if transparency is some(listed) { alphas.extend(listed) }

      // Decoders drop the colors that a sample can't name, and then a tRNS chunk that lists them.
      if alphas.size > min(colors.size / 3, 1 << Int(header.depth)) {
        fail PngError.bad_transparency
      }

      alphas.grow_to(colors.size / 3, 255)
      :palette(alphas)
    }
    :gray | :rgb => {
      key = transparency else return :opaque
      if key.size != 2 * header.color.channels { fail PngError.bad_transparency }

      // The standard says to ignore the bits that a sample has no room for.
      used_bits = u16((1 << Int(header.depth)) - 1)
      :clear_color(List.filled_by(header.color.channels, i => key.load_be16(2 * i) & used_bits))
    }
  }
}
