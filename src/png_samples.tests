// Builds PNG files for tests.
import crc
import gzip
import random

pub fn chunk(name: Str, body: [u8]) -> List<u8> {
  covered = concat([name, body])
  concat([u32(body.size).be_bytes(), covered, crc.crc32(0, covered).be_bytes()])
}

pub fn header(width: u32, height: u32, depth: u8, color: u8, interlacing: u8 = 0) -> List<u8> {
  chunk("IHDR", concat([width.be_bytes(), height.be_bytes(), [depth, color, 0, 0, interlacing]]))
}

// Compresses the stored rows into one IDAT chunk.
pub fn data_chunk(stored: [u8]) -> List<u8> { chunk("IDAT", gzip.compress(stored, format: :zlib)) }

pub fn png_of(chunks: [List<u8>]) -> List<u8> {
  concat([[137, 80, 78, 71, 13, 10, 26, 10], chunks.join([]), chunk("IEND", [])])
}

// Returns the rows as they're stored, each with a random filter. A pixel has `step` bytes.
pub fn filtered_rows(rows: [List<u8>], step: Int, edit rng: random.Rng) -> List<u8> {
  var stored = List<u8>(), above: [u8] = []
  for row in rows {
    stored.extend(filtered(rng.below(5), step, above, row))
    above = row
  }

  stored
}

fn filtered(filter: Int, step: Int, above: [u8], row: [u8]) -> List<u8> {
  var out = List.filled(1, u8(filter))
  for i, byte in row {
    (a, b, c) =
      (Int(row.get(i - step) else 0), Int(above.get(i) else 0), Int(above.get(i - step) else 0))
    nearest = [a, b, c].min_by(each => (a + b - c - each).abs()) else panic("there are three")
    out.push(u8.wrap(Int(byte) - [0, a, b, (a + b) / 2, nearest][filter]))
  }

  out
}
