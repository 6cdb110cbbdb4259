// Scans a PGM a piece at a time, so that its pixels are never in memory together.
import ./pgm
import ./runs { Scan, strip_width }
import ./source { Source }

// The source has `size` bytes, and `buffer` starts with the first `loaded` of them. Returns none
// for anything unusual, and then `pgm.decode` has to be asked, which can say what's wrong.
pub fn scan(source: Source, size: Size, edit buffer: List<u8>, loaded: Size) -> Scan? {
  header = pgm.read_header(buffer[..loaded]) catch _ { return none }
  (width, height) = (header.width, header.height)
  if size - header.size != width * height { return none }

  var scan = Scan.blank(width, height), y = (loaded - header.size) / width
  scan.set_rows(0, y, buffer[header.size..], width)

  buffer.grow_to(width + strip_width, 0)
  rows_at_once = (buffer.size - strip_width) / width
  while y < height {
    rows = min(rows_at_once, height - y)
    if not source.fill(header.size + y * width, edit buffer[..rows * width]) { return none }
    scan.set_rows(y, y + rows, buffer, width)
    y += rows
  }

  scan
}
