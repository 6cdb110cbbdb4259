// Reads a binary PGM file, whose gray levels are taken as opacity bytes.
must not panic

import ./picture { Picture, Side }

pub table PgmError | message: Str {
  bad_header       | "the PGM header is damaged"
  bad_size         | "a width or a height must be from 1 to 2,147,483,647"
  not_bytes        | "the PGM's maximum value must be 255"
  too_few_pixels   | "the PGM ends before its last pixel"
  too_many_pixels  | "the PGM goes on after its last pixel"
}

const signature = "P5"
const digits = ascii_set("0123456789")
const line_ends = ascii_set("\r\n")

pub fn is_pgm(file: [u8]) -> Bool { file.starts_with(signature) }

// `size` is the number of bytes before the first pixel.
pub data Header { width: Side, height: Side, size: Size }

pub fn decode(file: [u8]) -> Picture {
  Header { width, height, size } = read_header(file)
  alpha = file[size..]
  if alpha.size < width * height { fail PgmError.too_few_pixels }
  if alpha.size > width * height { fail PgmError.too_many_pixels }
  Picture { width, height, alpha }
}

pub fn read_header(file: [u8]) -> Header {
  claim if succeeds { result.size <= file.size }

  if not is_pgm(file) { fail PgmError.bad_header }
  var at: Size = signature.size
  width = Side.of(read_number(file, edit at)) else fail PgmError.bad_size
  height = Side.of(read_number(file, edit at)) else fail PgmError.bad_size
  if read_number(file, edit at) != 255 { fail PgmError.not_bytes }

  // Exactly one blank ends the header, since the first pixel may look like one too.
  if at == file.size or not file[at].is_space() { fail PgmError.bad_header }
  Header { width, height, size: at + 1 }
}

// Reads the header's next number, and the blanks and comments that have to come before it.
fn read_number(file: [u8], edit at: Size) -> Int {
  require at <= file.size
  claim at <= file.size

  var start = at
  while start < file.size and (file[start].is_space() or file[start] == '#') {
    if file[start] == '#' {
      start += file[start..].find_in(line_ends) else fail PgmError.bad_header
    } else {
      start += 1
    }
  }

  if start == at { fail PgmError.bad_header }
  at = file.skip(start, digits)
  file[start..at].to_int() else fail PgmError.bad_header
}
