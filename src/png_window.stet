// Reads a PNG's chunks through a buffer, a piece at a time.
must not panic

import crc
import ./png_chunks { Stage, data_from, is_optional, joined, number_at }
import ./source { Source }

// Anything that the streamed reader doesn't handle, which may or may not be damage.
pub data Unusual {}

// A part of the buffer.
pub data Piece { start: Size, end: Size }

// Which kind of chunk the reader is in, if any.
type ChunkState = between_chunks | in_data | in_skipped | in_last

// The buffer holds the file's bytes from `start` up to `end`, and `at` is the next to be used.
// Within a chunk, `checksum` covers what's before `at`, and `remaining` bytes of its body are left.
pub type Window {
  pub readonly source: Source,
  size: Size,
  start: Size = 0,
  end: Size,
  at: Size,
  chunk_state: ChunkState = :between_chunks,
  stage: Stage = :after_header,
  remaining: u32 = 0,
  checksum: u32 = 0,
}

// The source has `size` bytes, of which the buffer has the first `loaded`. A chunk starts at `at`.
pub fn Window.new(source: Source, size: Size, loaded: Size, at: Size) -> Window {
  Window { source, size, end: loaded, at }
}

pub spec fn Window.fits(self, buffer: [u8]) -> Bool {
  @start <= @at and @end - @start <= buffer.size
}

// Whether the unused part of the buffer agrees with `file`.
pub spec fn Window.shows(self, buffer: [u8], file: [u8]) -> Bool {
  every at in @at..@end {
    file.get(at) is some(byte) and buffer.get(at - @start) == byte
  }
}

// The compressed pixels that are still to come, or none if the rest of the file is damaged.
pub spec fn Window.data_left(self, file: [u8]) -> [u8]? {
  if @chunk_state is :between_chunks { return data_from(file, @at, @stage) }
  end = @at + @remaining
  if end + 4 > file.size or number_at(file, end) != crc.crc32_of(@checksum, file[@at..end]) {
    return none
  }

  if @chunk_state is :in_last { return some([]) }
  if @chunk_state is :in_data {
    joined(file[@at..end], data_from(file, end + 4, @stage))
  } else {
    data_from(file, end + 4, @stage)
  }
}

// Returns the next piece of the compressed pixels, or none once every chunk has been checked.
pub fn Window.next_data(edit self, edit buffer: [u8]) -> Piece? {
  proved require @fits(buffer)
  claim if succeeds { @fits(buffer) and identical(@source, old @source) }
  claim if succeeds and result is some(piece) { piece.start <= piece.end <= buffer.size }
  claim every file: List<u8> {
    if succeeds and @source.holds(file) and (old self).shows(old buffer, file) {
      @shows(buffer, file)
        and (old self).data_left(file) == match result {
          some(piece) => joined(buffer[piece.start..piece.end], @data_left(file))
          none => some([])
        }
    }
  }

  loop {
    invariant every file: List<u8> {
      if @source.holds(file) and (old self).shows(old buffer, file) {
        @shows(buffer, file) and @data_left(file) == (old self).data_left(file)
      }
    }

    if @chunk_state is :between_chunks {
      @open_chunk(edit buffer)
    } else if @remaining > 0 {
      piece = @pass_piece(edit buffer)
      if @chunk_state is :in_data { return piece }
    } else {
      tail = @advance(4, edit buffer)
      if buffer.load_be32(tail) != @checksum { fail Unusual {} }
      proof crc.crc32_of_concatenation(@checksum, [], [])
      if @chunk_state is :in_last { return none }
      @chunk_state = :between_chunks
    }
  }
}

fn Window.open_chunk(edit self, edit buffer: [u8]) {
  proved require @fits(buffer), @chunk_state is :between_chunks
  claim if succeeds { @fits(buffer) and identical(@source, old @source) }
  claim every file: List<u8> {
    if succeeds and @source.holds(file) and (old self).shows(old buffer, file) {
      @shows(buffer, file) and @data_left(file) == (old self).data_left(file)
    }
  }

  head = @advance(8, edit buffer)
  name = buffer[head + 4..head + 8]
  @chunk_state = if name == "IDAT" {
    :in_data
  } else if name == "IEND" {
    :in_last
  } else if is_optional(name) and name != "tRNS" and name != "acTL" {
    :in_skipped
  } else {
    fail Unusual {}
  }

  @stage = @stage.next(name) else fail Unusual {}
  (@remaining, @checksum) = (buffer.load_be32(head), crc.crc32(0, name))
}

// Moves past some of a chunk's body, and returns where that is in the buffer.
fn Window.pass_piece(edit self, edit buffer: [u8]) -> Piece {
  proved require @fits(buffer), @remaining > 0, @chunk_state is not :between_chunks
  claim if succeeds {
    @fits(buffer) and identical(@source, old @source) and @chunk_state == old @chunk_state
  }

  claim if succeeds { result.start <= result.end <= buffer.size }
  claim every file: List<u8> {
    if succeeds and @source.holds(file) and (old self).shows(old buffer, file) {
      @shows(buffer, file)
        and (old self).data_left(file)
          == if @chunk_state is :in_data {
            joined(buffer[result.start..result.end], @data_left(file))
          } else {
            @data_left(file)
          }
    }
  }

  count = if @at < @end { min(Int(@remaining), @end - @at) } else { 1 }
  at = @advance(count, edit buffer)
  @checksum = crc.crc32(@checksum, buffer[at..at + count])
  @remaining -= u32(count)

  Piece { start: at, end: at + count }
}

// Moves past `count` bytes, reading more if need be, and returns where they are in the buffer.
fn Window.advance(edit self, count: Size, edit buffer: [u8]) -> Int {
  proved require @fits(buffer), count > 0
  claim if succeeds {
    @fits(buffer) and 0 <= result and result + count <= buffer.size and @at == old @at + count
  }

  claim identical(self, Window { ..old self, start: @start, end: @end, at: @at })
  claim every file: List<u8> {
    if succeeds and @source.holds(file) and (old self).shows(old buffer, file) {
      @shows(buffer, file)
        and @at <= file.size
        and buffer[result..result + count] == file[old @at..@at]
    }
  }

  if @at + count > @end {
    (@start, @end) = (@at, min(@at + buffer.size, @size))
    if @at + count > @end or not @source.fill(@start, edit buffer[..@end - @start]) {
      fail Unusual {}
    }
  }

  @at += count
  @at - count - @start
}
