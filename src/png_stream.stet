// Scans a PNG as it's read, if it's the kind that art tools export: 8-bit RGBA, not interlaced.
must not panic

import gzip
import ./alpha_rows { AlphaRows, slack, stored_size }
import ./filters { is_scan_of }
import ./png_chunks { Header, has_header, header_size, joined, pixel_data, read_first_chunk }
import ./png_window { Unusual, Window }
import ./scans { Scan, strip_width }
import ./source { Source }

// Deflate can't make data smaller than this part of it.
const best_compression = 1032

// The largest texture that phones take, whose masks are 64 MB.
const most_pixels = 16_384 * 16_384

// A wide picture's rows are unfiltered in two bytes for each column, which is what the masks of
// this many rows take. So a shorter picture counts as this tall, or its rows could ask for more.
const least_counted_rows = 8

// Decompressing in one call is a quarter quicker, while the result fits in a core's cache.
const largest_whole = 1200 * 1024

// Space that's used again for each picture. For the latest, `given` is all that gzip was given, and
// `inflated` is all that it gave.
pub type PngStream {
  compressed: List<u8> = [],
  stored: List<u8> = [],
  whole_limit: Size,
  pub readonly given: ProofOnly<List<u8>> = proof_only([]),
  pub readonly inflated: ProofOnly<List<u8>> = proof_only([]),
}

pub fn PngStream.new(whole_limit: Size = largest_whole) -> PngStream { PngStream { whole_limit } }

// Whether `file` is an undamaged RGBA PNG of the scan's size, and its pixels are `compressed`.
pub spec fn is_file_of(scan: Scan, file: [u8], compressed: [u8]) -> Bool {
  has_header(file, Header {
    width: scan.width,
    height: scan.height,
    depth: 8,
    color: :rgb_alpha,
    is_interlaced: false,
  }) and pixel_data(file) == compressed
}

// The source has `size` bytes, and `buffer` starts with the first `loaded` of them. Returns none
// for anything unusual, and then `png.decode` has to be asked, which can say what's wrong.
pub fn PngStream.scan(
  edit self,
  source: Source,
  size: Size,
  edit buffer: [u8],
  loaded: Size,
) -> Scan? {
  require loaded <= buffer.size, loaded <= size
  claim if result is some(scan) { is_scan_of(scan, @inflated) }
  claim every file: List<u8> {
    if result is some(scan) and source.holds(file) and (old buffer)[..loaded].is_prefix_of(file) {
      is_file_of(scan, file, @given)
    }
  }

  header = read_first_chunk(buffer[..loaded]) catch _ { return none }
  prove every file: List<u8> {
    if buffer[..loaded].is_prefix_of(file) {
      file[12..29] == buffer[..loaded][12..29] and has_header(file, header)
    }
  }

  if header.color is not :rgb_alpha or header.depth != 8 or header.is_interlaced { return none }

  // The masks get their memory before the file has shown that it really holds the pixels. So a
  // header is only believed here if the file is long enough, and it doesn't ask for much.
  row_size = stored_size(header.width)
  if i128(row_size) * header.height > i128(size) * best_compression { return none }
  counted_rows = max(header.height, least_counted_rows)
  if header.width.round_up(strip_width) > most_pixels / counted_rows { return none }
  var rows = AlphaRows(Scan.blank(header.width, header.height))
  var window = Window(source, size, loaded, header_size)
  if row_size * header.height <= @whole_limit {
    @add_whole(edit rows, edit window, edit buffer) catch _ { return none }
  } else {
    @add_pieces(edit rows, edit window, edit buffer) catch _ { return none }
  }

  rows.scan
}

// Lists that grew in steps would leave memory of every size behind them. What isn't written to
// takes none.
fn PngStream.reserve(edit self) {
  if not @stored.is_empty() { return }
  @compressed.reserve_exact(largest_whole)
  @stored.reserve_exact(largest_whole + slack)
}

spec fn is_new(rows: AlphaRows) -> Bool {
  rows.rows_done == 0
    and rows.scan.width * rows.scan.height <= most_pixels
    and every all: List<u8> { rows.agrees_with(all) }
}

// Whether `rows` has had the start of `inflated`, and the rest of that is `waiting`.
spec fn has_had(rows: AlphaRows, inflated: [u8], waiting: [u8]) -> Bool {
  start = rows.rows_done * (1 + 4 * rows.scan.width)
  inflated.size == start + waiting.size
    and (every i in 0..waiting.size { inflated[start + i] == waiting[i] })
    and every all: List<u8> {
      if inflated.is_prefix_of(all) { rows.agrees_with(all) }
    }
}

fn PngStream.add_whole(edit self, edit rows: AlphaRows, edit window: Window, edit buffer: [u8]) {
  proved require is_new(rows), window.fits(buffer)
  claim rows.scan.width == old rows.scan.width and rows.scan.height == old rows.scan.height
  claim if succeeds { is_scan_of(rows.scan, @inflated) }
  claim every file: List<u8> {
    if succeeds and (old window).source.holds(file) and (old window).shows(old buffer, file) {
      (old window).data_left(file) == @given
    }
  }

  @reserve()
  @compressed.clear()
  while window.next_data(edit buffer) is some(piece) {
    invariant every file: List<u8> {
      if window.source.holds(file) and (old window).shows(old buffer, file) {
        window.shows(buffer, file)
          and (old window).data_left(file) == joined(@compressed, window.data_left(file))
      }
    }

    @compressed.extend(buffer[piece.start..piece.end])
  }

  size = stored_size(rows.scan.width) * rows.scan.height
  @stored.grow_to(size + slack, 0)
  if gzip.decompress_into(@compressed, edit @stored[..size], format: :zlib) != size {
    fail Unusual {}
  }

  (@given, @inflated) = (proof_only(@compressed), proof_only(@stored[..size]))
  if not rows.add(@stored, rows.scan.height) { fail Unusual {} }
}

fn PngStream.add_pieces(edit self, edit rows: AlphaRows, edit window: Window, edit buffer: [u8]) {
  proved require is_new(rows), window.fits(buffer)
  claim rows.scan.width == old rows.scan.width and rows.scan.height == old rows.scan.height
  claim if succeeds { is_scan_of(rows.scan, @inflated) }
  claim every file: List<u8> {
    if succeeds and (old window).source.holds(file) and (old window).shows(old buffer, file) {
      (old window).data_left(file) == @given
    }
  }

  (width, height) = (rows.scan.width, rows.scan.height)
  row_size = stored_size(width)
  var inflater = gzip.Decompressor.new(:zlib, row_size * height)
  @reserve()
  @stored.clear()
  (@given, @inflated) = (proof_only([]), proof_only([]))
  while window.next_data(edit buffer) is some(piece) {
    invariant every file: List<u8> {
      if window.source.holds(file) and (old window).shows(old buffer, file) {
        window.shows(buffer, file)
          and (old window).data_left(file) == joined(@given, window.data_left(file))
      }
    }

    inflater.push(buffer[piece.start..piece.end])
    @given = proof_only(@given + buffer[piece.start..piece.end])
    @add_inflated(edit rows, edit inflater)
  }

  inflater.finish()
  count = height - rows.rows_done
  if not inflater.rest().is_empty() or @stored.size != count * row_size { fail Unusual {} }
  @stored.grow_by(slack, 0)
  if not rows.add(@stored, count) { fail Unusual {} }
}

// Adds the whole rows that `inflater` can give so far.
fn PngStream.add_inflated(edit self, edit rows: AlphaRows, edit inflater: gzip.Decompressor) {
  proved require has_had(rows, @inflated, @stored)
  claim rows.scan.width == old rows.scan.width and rows.scan.height == old rows.scan.height
  claim if succeeds { has_had(rows, @inflated, @stored) }

  row_size = stored_size(rows.scan.width)
  loop {
    invariant has_had(rows, @inflated, @stored)

    spec waiting = @stored
    if inflater.read_into(edit @stored, 128 * 1024) == 0 { return }
    @inflated = proof_only(@inflated + @stored[waiting.size..])
    count = max(@stored.size - slack, 0) / row_size
    if count > rows.scan.height - rows.rows_done or not rows.add(@stored, count) { fail Unusual {} }
    @stored.remove_range(0, count * row_size)
  }
}
