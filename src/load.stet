// Reads a picture and scans it. The usual kinds are scanned as they're read. Any other, and any
// that's damaged, is read whole by the plain decoders.
import io
import ./pgm
import ./pgm_stream
import ./picture { Picture }
import ./png
import ./png_stream { PngStream }
import ./runs { Scan }
import ./source { Source }

// Large enough to make system calls cheap, and small enough to stay in a core's cache.
const piece_size = 128 * 1024

pub type UnknownFormat {}

// Space that's used again for each picture.
pub type Loader { buffer: List<u8> = [], pngs: PngStream = PngStream() }

pub fn Loader.new() -> Loader { Loader {} }

pub fn Loader.load_file(edit self, path: Path) -> Scan {
  file = io.open(path)
  before = file.stat()
  if before.kind is :file {
    // A read that fails is tried again below, and reported from there.
    streamed = @stream(:file(file), file.size())

    // A file that changed meanwhile is read again.
    if take streamed is some(scan) and file.stat() == before { return scan }
  }

  Scan(decode(file.read_all()))
}

pub fn Loader.load_bytes(edit self, file: [u8]) -> Scan {
  @stream(:bytes(file), file.size) else Scan(decode(file))
}

fn Loader.stream(edit self, source: Source, size: Size) -> Scan? {
  loaded = min(size, piece_size)
  if @buffer.is_empty() { @buffer.reserve_exact(piece_size + 64) }
  @buffer.grow_to(loaded + 64, 0)
  if not source.fill(0, edit @buffer[..loaded]) { return none }
  if png.is_png(@buffer[..loaded]) { return @pngs.scan(source, size, edit @buffer, loaded) }
  pgm_stream.scan(source, size, edit @buffer, loaded)
}

fn decode(file: [u8]) -> Picture {
  if png.is_png(file) { return png.decode(file) }
  if pgm.is_pgm(file) { return pgm.decode(file) }
  fail UnknownFormat {}
}
