// Reads a PNG's chunks through a buffer, a piece at a time.
must not panic

import crc
import ./source { Source }

// Anything that the streamed reader doesn't handle, which may or may not be damage.
pub data Unusual {}

// A part of the buffer.
pub data Piece { start: Size, end: Size }

type Place = between_chunks | in_data | in_skipped | in_last

// The buffer holds the file's bytes from `start` up to `end`, and `at` is the next to be used.
// Within a chunk, `checksum` covers what's before `at`, and `remaining` bytes of its body are left.
pub type Window {
  source: Source,
  size: Size,
  start: Size = 0,
  end: Size,
  at: Size,
  place: Place = :between_chunks,
  remaining: u32 = 0,
  checksum: u32 = 0,
}

// The source has `size` bytes, of which the buffer has the first `loaded`. A chunk starts at `at`.
pub fn Window.new(source: Source, size: Size, loaded: Size, at: Size) -> Window {
  Window { source, size, end: loaded, at }
}

pub spec fn Window.fits(self, buffer: [u8]) -> Bool {
  @start <= @at and @end - @start <= buffer.size
}

// Returns the next piece of the compressed pixels, or none once every chunk has been checked.
pub fn Window.next_data(edit self, edit buffer: [u8]) -> Piece? {
  proved require @fits(buffer)
  claim if succeeds { @fits(buffer) }
  claim if succeeds and result is some(piece) { piece.start <= piece.end <= buffer.size }

  loop {
    invariant @fits(buffer)

    if @place is :between_chunks {
      @open_chunk(edit buffer)
    } else if @remaining > 0 {
      piece = @pass_piece(edit buffer)
      if @place is :in_data { return piece }
    } else {
      tail = @advance(4, edit buffer)
      if buffer.load_be32(tail) != @checksum { fail Unusual {} }
      if @place is :in_last { return none }
      @place = :between_chunks
    }
  }
}

fn Window.open_chunk(edit self, edit buffer: [u8]) {
  proved require @fits(buffer)
  claim if succeeds { @fits(buffer) }

  head = @advance(8, edit buffer)
  name = buffer[head + 4..head + 8]
  @place = if name == "IDAT" {
    :in_data
  } else if name == "IEND" {
    :in_last
  } else if name[0] is 'a'..='z' and name != "tRNS" and name != "acTL" {
    :in_skipped
  } else {
    fail Unusual {}
  }

  (@remaining, @checksum) = (buffer.load_be32(head), crc.crc32(0, name))
}

// Moves past some of a chunk's body, and returns where that is in the buffer.
fn Window.pass_piece(edit self, edit buffer: [u8]) -> Piece {
  proved require @fits(buffer), @remaining > 0
  claim if succeeds { @fits(buffer) and result.start <= result.end <= buffer.size }

  count = if @at < @end { min(Int(@remaining), @end - @at) } else { 1 }
  at = @advance(count, edit buffer)
  @checksum = crc.crc32(@checksum, buffer[at..at + count])
  @remaining -= u32(count)
  Piece { start: at, end: at + count }
}

// Moves past `count` bytes, reading more if need be, and returns where they are in the buffer.
fn Window.advance(edit self, count: Size, edit buffer: [u8]) -> Int {
  proved require @fits(buffer)
  claim if succeeds {
    @fits(buffer) and 0 <= result and result + count <= buffer.size
  }

  if @at + count > @end {
    (@start, @end) = (@at, min(@at + buffer.size, @size))
    if @at + count > @end or not @source.fill(@start, edit buffer[..@end - @start]) {
      fail Unusual {}
    }
  }

  @at += count
  @at - count - @start
}
