// Reads a picture and scans it. The usual kinds are scanned as they're read. Any other, and any
// that's damaged, is read whole by the plain decoders.
must not panic

import io
import system
import ./filters
import ./pgm
import ./pgm_stream
import ./picture { Picture }
import ./png
import ./png_chunks { pixel_data }
import ./png_stream { PngStream, is_file_of }
import ./scans { Scan, strip_width }
import ./source { Source }

// Large enough to make system calls cheap, and small enough to stay in a core's cache.
const piece_size = 128 * 1024

pub type UnknownFormat {}

// Space that's used again for each picture.
pub type Loader { buffer: List<u8> = [], pngs: PngStream = PngStream() }

pub fn Loader.new() -> Loader { Loader {} }

// Whether `scan` was made from all of `file`, which isn't damaged: by the streamed readers, or
// from what the plain decoders return.
spec fn Loader.has_scanned(self, scan: Scan, file: [u8]) -> Bool {
  @has_streamed(scan, file)
    or (pixel_data(file) is not none and png.decode(file) returns picture and scan.shows(picture))
}

spec fn Loader.has_streamed(self, scan: Scan, file: [u8]) -> Bool {
  pgm_stream.is_scan_of(scan, file)
    or (is_file_of(scan, file, @pngs.given) and filters.is_scan_of(scan, @pngs.inflated))
}

pub fn Loader.load_file(edit self, path: Path) -> Scan {
  claim never uses files except [files.read]
  claim every contents: List<u8> {
    if succeeds and io.holds(path.display(), contents) { @has_scanned(result, contents) }
  }

  file = io.open(path)
  before = file.stat()
  if before.kind is not :file { return @load_pipe(file.reader()) }

  // A read that fails is tried again below, and reported from there.
  streamed = @stream(:file(file), file.size())

  // A file that changed meanwhile is read again.
  if take streamed is some(scan) and file.stat() == before { return scan }
  Scan(decode(file.read_all()))
}

// Input that can't be read twice is kept whole, once its first bytes show that it's a picture.
pub fn Loader.load_pipe(edit self, take input: io.Reader) -> Scan {
  proved require input.position() == 0, input.end == system.no_limit
  claim every contents: List<u8> {
    if succeeds and io.holds(input.name, contents) { @has_scanned(result, contents) }
  }

  claim every contents: List<u8> {
    if io.holds(input.name, contents) and pgm.is_whole(contents) { succeeds or fails io.Error(_) }
  }

  var wanted = piece_size
  while input.fill(wanted) >= wanted {
    invariant wanted >= piece_size

    prove every contents: List<u8> {
      if io.holds(input.name, contents) { input.buffered().is_prefix_of(contents) }
    }

    if not png.is_png(input.buffered()) and not pgm.is_pgm(input.buffered()) {
      fail UnknownFormat {}
    }

    wanted = input.buffered().size + 1
  }

  @load_bytes(input.buffered())
}

fn Loader.load_bytes(edit self, file: [u8]) -> Scan {
  claim if pgm.is_whole(file) { succeeds }

  @stream(:bytes(file), file.size) else Scan(decode(file))
}

fn Loader.stream(edit self, source: Source, size: Size) -> Scan? {
  claim every file: List<u8> {
    if succeeds and result is some(scan) and source.holds(file) and file.size == size {
      @has_streamed(scan, file)
    }
  }

  claim if fails and source is :bytes(file) { not pgm.is_whole(file) }

  // The spare bytes let the last strip of a PGM's row be loaded whole.
  loaded = min(size, piece_size)
  if @buffer.is_empty() { @buffer.reserve_exact(piece_size + strip_width) }
  @buffer.grow_to(loaded + strip_width, 0)
  if not source.fill(0, edit @buffer[..loaded]) { return none }
  if png.is_png(@buffer[..loaded]) { return @pngs.scan(source, size, edit @buffer, loaded) }

  // Reading all of something like a video could take the memory that the other pictures need.
  if size > piece_size and not pgm.is_pgm(@buffer[..loaded]) { fail UnknownFormat {} }
  pgm_stream.scan(source, size, edit @buffer, loaded)
}

fn decode(file: [u8]) -> Picture {
  if png.is_png(file) { return png.decode(file) }
  if pgm.is_pgm(file) { return pgm.decode(file) }
  fail UnknownFormat {}
}
