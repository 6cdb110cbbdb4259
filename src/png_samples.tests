// Builds PNG files for tests.
import crc

pub fn chunk(name: Str, body: [u8]) -> List<u8> {
  covered = concat([name, body])
  concat([u32(body.size).be_bytes(), covered, crc.crc32(0, covered).be_bytes()])
}

pub fn header(width: u32, height: u32, depth: u8, color: u8, interlacing: u8 = 0) -> List<u8> {
  chunk("IHDR", concat([width.be_bytes(), height.be_bytes(), [depth, color, 0, 0, interlacing]]))
}

pub fn png_of(chunks: [List<u8>]) -> List<u8> {
  concat([[137, 80, 78, 71, 13, 10, 26, 10], chunks.join([]), chunk("IEND", [])])
}
