// Scans a PNG as it's read, if it's the kind that art tools export: 8-bit RGBA, not interlaced.
import crc
import gzip
import ./alpha_rows { AlphaRows, slack, stored_size }
import ./png_chunks { Header, read_first_chunk }
import ./runs { Scan, strip_width }
import ./source { Source }

// The signature and the first chunk.
const header_size = 33

// Deflate can't make data smaller than this part of it.
const best_compression = 1032

// The largest texture that phones take, whose masks are 64 MB.
const most_pixels = 16_384 * 16_384

// Decompressing in one call is a quarter quicker, while the result fits in a core's cache.
const largest_whole = 1200 * 1024

// Anything that this module doesn't handle, which may or may not be damage.
type Unusual {}

// Space that's used again for each picture.
pub type PngStream { compressed: List<u8> = [], stored: List<u8> = [], whole_limit: Size }

pub fn PngStream.new(whole_limit: Size = largest_whole) -> PngStream { PngStream { whole_limit } }

// The source has `size` bytes, and `buffer` starts with the first `loaded` of them. Returns none
// for anything unusual, and then `png.decode` has to be asked, which can say what's wrong.
pub fn PngStream.scan(
  edit self,
  source: Source,
  size: Size,
  edit buffer: [u8],
  loaded: Size,
) -> Scan? {
  header = read_first_chunk(buffer[..loaded]) catch _ { return none }
  if header.color is not :rgb_alpha or header.depth != 8 or header.is_interlaced { return none }

  // The masks get their memory before the file has shown that it really holds the pixels. So a
  // header is only believed here if the file is long enough, and it doesn't ask for much.
  row_size = stored_size(header.width)
  if i128(row_size) * header.height > i128(size) * best_compression { return none }
  if header.width.round_up(strip_width) > most_pixels / max(header.height, 8) { return none }
  var rows = AlphaRows(Scan.blank(header.width, header.height))
  var file = Window { source, size, start: 0, end: loaded, at: header_size }
  if row_size * header.height <= @whole_limit {
    @add_whole(edit rows, edit file, edit buffer) catch _ { return none }
  } else {
    @add_pieces(edit rows, edit file, edit buffer) catch _ { return none }
  }

  rows.scan
}

// Lists that grew in steps would leave memory of every size behind them. What isn't written to
// takes none.
fn PngStream.reserve(edit self) {
  if not @stored.is_empty() { return }
  @compressed.reserve_exact(largest_whole)
  @stored.reserve_exact(largest_whole + slack)
}

fn PngStream.add_whole(edit self, edit rows: AlphaRows, edit file: Window, edit buffer: [u8]) {
  @reserve()
  @compressed.clear()
  file.each_data_piece(edit buffer, piece => @compressed.extend(piece))

  size = stored_size(rows.scan.width) * rows.scan.height
  @stored.grow_to(size + slack, 0)
  if gzip.decompress_into(@compressed, edit @stored[..size], format: :zlib) != size {
    fail Unusual {}
  }

  if not rows.add(@stored, rows.scan.height) { fail Unusual {} }
}

fn PngStream.add_pieces(edit self, edit rows: AlphaRows, edit file: Window, edit buffer: [u8]) {
  (row_size, height) = (stored_size(rows.scan.width), rows.scan.height)
  var inflater = gzip.Decompressor.new(:zlib, row_size * height)
  @reserve()
  @stored.clear()
  file.each_data_piece(edit buffer, piece => {
    inflater.push(piece)
    while inflater.read_into(edit @stored, 128 * 1024) > 0 {
      count = max(@stored.size - slack, 0) / row_size
      if not rows.add(@stored, count) { fail Unusual {} }
      @stored.remove_range(0, count * row_size)
    }
  })

  inflater.finish()
  count = height - rows.rows_done
  if not inflater.rest().is_empty() or @stored.size != count * row_size { fail Unusual {} }
  @stored.grow_by(slack, 0)
  if not rows.add(@stored, count) { fail Unusual {} }
}

// The buffer holds the file's bytes from `start` up to `end`, and `at` is the next to be used.
type Window { source: Source, size: Size, start: Size, end: Size, at: Size }

// Moves past `count` bytes, reading more if need be, and returns where they are in the buffer.
fn Window.advance(edit self, count: Int, edit buffer: [u8]) -> Int {
  if @at + count > @end {
    (@start, @end) = (@at, min(@at + buffer.size, @size))
    if @at + count > @end or not @source.fill(@start, edit buffer[..@end - @start]) {
      fail Unusual {}
    }
  }

  @at += count
  @at - count - @start
}

// Checks every chunk up to the last, and passes on the compressed pixels.
fn Window.each_data_piece<E>(edit self, edit buffer: [u8], handle: fn([u8]) fails E) {
  loop {
    head = @advance(8, edit buffer)
    name = buffer[head + 4..head + 8]
    (is_data, is_last) = (name == "IDAT", name == "IEND")
    can_be_skipped = name[0] is 'a'..='z' and name != "tRNS" and name != "acTL"
    if not (is_data or is_last or can_be_skipped) { fail Unusual {} }

    var remaining = Int(buffer.load_be32(head)), checksum = crc.crc32(0, name)
    while remaining > 0 {
      count = if @at < @end { min(remaining, @end - @at) } else { 1 }
      piece_at = @advance(count, edit buffer)
      piece = buffer[piece_at..piece_at + count]
      checksum = crc.crc32(checksum, piece)
      if is_data { handle(piece) }
      remaining -= count
    }

    tail = @advance(4, edit buffer)
    if buffer.load_be32(tail) != checksum { fail Unusual {} }
    if is_last { return }
  }
}
