// Scans a PGM a piece at a time, so that its pixels are never in memory together.
must not panic

import ./pgm
import ./picture { opacity_of }
import ./scans { Scan, strip_width }
import ./source { Source }

// Whether the file is a whole PGM, and each pixel of the scan has its own byte's opacity.
pub spec fn is_scan_of(scan: Scan, file: [u8]) -> Bool {
  pgm.is_whole(file)
    and pgm.header_of(file) is some(header)
    and (scan.width, scan.height) == (header.width, header.height)
    and has_rows(scan, scan.height, file, header.size)
}

// Whether the scan's first rows are those that begin at `file[start]`.
spec fn has_rows(scan: Scan, rows: Int, file: [u8], start: Int) -> Bool {
  every x in 0..scan.width {
    every y in 0..rows {
      file.get(start + y * scan.width + x) is some(alpha)
        and scan.opacity_at(x, y) == opacity_of(alpha)
    }
  }
}

// The source has `size` bytes, and `buffer` starts with the first `loaded` of them. Returns none
// for anything unusual, and then `pgm.decode` has to be asked, which can say what's wrong.
pub fn scan(source: Source, size: Size, edit buffer: List<u8>, loaded: Size) -> Scan? {
  require loaded <= buffer.size, loaded <= size
  claim every file: List<u8> {
    if result is some(scan)
        and source.holds(file)
        and file.size == size
        and (old buffer)[..loaded].is_prefix_of(file) {
      is_scan_of(scan, file)
    }
  }

  header = pgm.read_header(buffer[..loaded]) catch _ { return none }
  (width, height) = (header.width, header.height)
  if size - header.size != width * height { return none }

  prove every file: List<u8> {
    if buffer[..loaded].is_prefix_of(file) { pgm.header_of(file) == header }
  } by {
    pgm.header_of_longer(buffer[..loaded], file)
  }

  var scan = Scan.blank(width, height), y = (loaded - header.size) / width
  scan.set_rows(0, y, buffer[header.size..], width)

  buffer.grow_to(width + strip_width, 0)
  rows_at_once = (buffer.size - strip_width) / width
  while y < height {
    invariant scan.width == width and scan.height == height and 0 <= y <= height
    invariant every file: List<u8> {
      if source.holds(file) and (old buffer)[..loaded].is_prefix_of(file) {
        has_rows(scan, y, file, header.size)
      }
    }

    rows = min(rows_at_once, height - y)
    if not source.fill(header.size + y * width, edit buffer[..rows * width]) { return none }
    scan.set_rows(y, y + rows, buffer, width)
    y += rows
  }

  scan
}
