// Reads a binary PGM file, whose gray levels are taken as opacity bytes.
must not panic

import ./picture { Picture, Side, max_side }

part proofs/pgm

pub table PgmError | message: Str {
  bad_header       | "the PGM header is damaged"
  bad_size         | "a width or a height must be from 1 to 2,147,483,647"
  not_bytes        | "the PGM's maximum value must be 255"
  too_few_pixels   | "the PGM ends before its last pixel"
  too_many_pixels  | "the PGM goes on after its last pixel"
}

const signature = "P5"
const digits = ascii_set("0123456789")
const line_ends = ascii_set("\r\n")

pub fn is_pgm(file: [u8]) -> Bool { file.starts_with(signature) }

// `size` is the number of bytes before the first pixel.
pub data Header { width: Side, height: Side, size: Size }

// The format: "P5", the width, the height and 255, with blanks or comments between them, and then
// one blank.
pub spec fn header_of(file: [u8]) -> Header? {
  second = number_end(file, signature.size)
  third = number_end(file, second)
  end = number_end(file, third)
  (width, height) = (try number_at(file, signature.size), try number_at(file, second))
  if not file.starts_with(signature) or number_at(file, third) != 255 { return none }
  if not (1 <= width <= max_side and 1 <= height <= max_side) { return none }
  if end >= min(file.size, 1 << 56) or not file[end].is_space() { return none }
  Header { width, height, size: end + 1 }
}

// The number that follows the blanks at `at`, of which there has to be one.
spec fn number_at(file: [u8], at: Int) -> Int? {
  require 0 <= at

  start = blanks_end(file, at, false)
  if start == at { none } else { parsed_int(file[start..number_end(file, at)]) }
}

spec fn number_end(file: [u8], at: Int) -> Int {
  require 0 <= at

  digits_end(file, blanks_end(file, at, false))
}

spec fn blanks_end(file: [u8], at: Int, is_comment: Bool) -> Int {
  require 0 <= at
  claim at <= result <= max(at, file.size)
  decreases file.size - at

  if at >= file.size { return at }
  if is_comment { return blanks_end(file, at + 1, file[at] is not '\r' | '\n') }
  if file[at].is_space() or file[at] == '#' {
    blanks_end(file, at + 1, file[at] == '#')
  } else {
    at
  }
}

spec fn digits_end(file: [u8], at: Int) -> Int {
  require 0 <= at
  claim at <= result <= max(at, file.size)
  decreases file.size - at

  if at < file.size and file[at] is '0'..='9' { digits_end(file, at + 1) } else { at }
}

// Whether the file is a header and a byte for each pixel, with nothing missing or left over.
pub spec fn is_whole(file: [u8]) -> Bool {
  header_of(file) is some(header) and file.size == header.size + header.width * header.height
}

pub fn decode(file: [u8]) -> Picture {
  claim succeeds == is_whole(file)
  claim if succeeds {
    header_of(file) is some(header)
      and (result.width, result.height) == (header.width, header.height)
      and result.alpha == file[header.size..]
  }

  Header { width, height, size } = read_header(file)
  alpha = file[size..]
  if alpha.size < width * height { fail PgmError.too_few_pixels }
  if alpha.size > width * height { fail PgmError.too_many_pixels }
  Picture { width, height, alpha }
}

pub fn read_header(file: [u8]) -> Header {
  claim if succeeds { result.size <= file.size }
  claim if succeeds { header_of(file) == result } else { header_of(file) is none }

  if not is_pgm(file) { fail PgmError.bad_header }
  var at: Size = signature.size
  width = Side.of(read_number(file, edit at)) else fail PgmError.bad_size
  height = Side.of(read_number(file, edit at)) else fail PgmError.bad_size
  if read_number(file, edit at) != 255 { fail PgmError.not_bytes }

  // Exactly one blank ends the header, since the first pixel may look like one too.
  if at == file.size or not file[at].is_space() { fail PgmError.bad_header }
  Header { width, height, size: at + 1 }
}

// Reads the header's next number, and the blanks and comments that have to come before it.
fn read_number(file: [u8], edit at: Size) -> Int {
  require at <= file.size
  claim at <= file.size
  claim if succeeds {
    number_at(file, old at) == result and at == number_end(file, old at)
  }

  claim if fails {
    not (number_at(file, old at) is some(number) and 0 <= number <= max_side)
  }

  var start = at
  while start < file.size and (file[start].is_space() or file[start] == '#') {
    invariant blanks_end(file, start, false) == blanks_end(file, at, false)

    if file[start] == '#' {
      spec end = start + file[start..].find_in_or_end(line_ends)
      prove every i in start + 1..end + 1 {
        blanks_end(file, i, true) == blanks_end(file, start, false)
      }

      start += file[start..].find_in(line_ends) else fail PgmError.bad_header
    } else {
      start += 1
    }
  }

  if start == at { fail PgmError.bad_header }
  at = file.skip(start, digits)
  prove every i in start..at + 1 { digits_end(file, i) == digits_end(file, start) }
  file[start..at].to_int() else fail PgmError.bad_header
}
