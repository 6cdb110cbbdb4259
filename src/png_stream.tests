import io
import random
import system { FakeDisk }
import ./png
import ./png_samples { chunk, data_chunk, filtered_rows, header, png_of }

// Decompresses in one call if `is_whole`, and otherwise in pieces.
fn streamed(file: [u8], buffer_size: Int, is_whole: Bool) -> Scan? {
  loaded = min(file.size, buffer_size)
  var buffer = List.filled(buffer_size, u8(7))
  var stream = PngStream(if is_whole { 1 << 40 } else { 0 })
  buffer[..loaded].copy_from(file[..loaded])
  stream.scan(:bytes(file), file.size, edit buffer, loaded)
}

const sprites = embed "sprites/"

test "real sprites are streamed, and give the plain decoder's scan" {
  file = sprites[each(0..sprites.size)].1
  scan = streamed(file, each(100, 1 << 16), each(true, false)) else panic("it's the usual kind")
  expect scan == Scan(png.decode(file))
}

type Change =
  | nothing
  | remark
  | remark_among_pixels
  | bytes_after_end
  | other_chunk(OtherChunk)
  | stored_byte(u8)
  | shorter_rows
  | longer_rows
  | extra_rows
  | compressed_bit
  | shorter_stream
  | longer_stream
  | second_stream
  | file_bit
  | shorter_file

table OtherChunk | title: Str {
  palette        | "PLTE"
  transparency   | "tRNS"
  animation      | "acTL"
  second_header  | "IHDR"
  unknown        | "NEWS"
}

fn flip_bit(edit bytes: [u8], edit rng: random.Rng) {
  bytes[rng.below(bytes.size)] ^= u8(1) << rng.below(8)
}

// Up to `file_bit`, the checksums are made after the change, so that it reaches the decoder.
fn changed_png(change: Change, edit rng: random.Rng) -> List<u8> {
  (width, height) = (1 + rng.below(70), 1 + rng.below(5))
  rows = List.filled_by(height, _ => {
    List.filled_by(4 * width, _ => [u8(0), 0, 1, 255, 255][rng.below(5)])
  })

  var stored = filtered_rows(rows, 4, edit rng)
  if change is :stored_byte(byte) { stored[rng.below(height) * stored_size(width)] = byte }
  if change is :shorter_rows { stored.pop() }
  if change is :longer_rows { stored.push(0) }
  if change is :extra_rows { stored.grow_by((1 + rng.below(80)) * stored_size(width), 0) }

  var compressed = gzip.compress(stored, format: :zlib)
  if change is :compressed_bit { flip_bit(edit compressed, edit rng) }
  if change is :shorter_stream { compressed.truncate(compressed.size - 1 - rng.below(6)) }
  if change is :longer_stream { compressed.push(0) }
  if change is :second_stream { compressed.extend(gzip.compress([], format: :zlib)) }

  var chunks = compressed.chunks(1 + rng.below(200)).map(piece => chunk("IDAT", piece))
  place = if change is :remark { rng.below(2) * chunks.size } else { rng.below(chunks.size + 1) }
  chunks.insert(place, match change {
    :remark | :remark_among_pixels => chunk("tEXt", "remark".repeat(rng.below(40)))
    :other_chunk(other) => chunk(other.title, "rgb")
    else => chunk("IDAT", [])
  })

  chunks.insert(0, header(u32(width), u32(height), 8, 6))
  var file = png_of(chunks)
  if change is :bytes_after_end { file.extend("more") }
  if change is :file_bit { flip_bit(edit file, edit rng) }
  if change is :shorter_file { file.truncate(file.size - 1 - rng.below(min(file.size, 40))) }
  file
}

test "an ordinary file is streamed, and no file gets a scan that the plain decoder wouldn't give" (
  change: Change,
  is_whole: Bool,
  seed: u32,
) {
  var rng = random.new(seed)
  file = changed_png(change, edit rng)
  match streamed(file, header_size + rng.below(300), is_whole) {
    some(scan) => expect scan == Scan(png.decode(file))
    none => expect change is not :nothing | :remark | :bytes_after_end
  }
}

test "a tiny file can't ask for a huge picture's masks" {
  side = u32(each(1 << 20, 0x7fff_ffff))
  file = png_of([header(side, side, 8, 6), data_chunk([0])])
  expect streamed(file, 100, each(true, false)) is none
}

test "other kinds of PNG are left to the plain decoder" {
  kind = each(header(1, 1, 8, 6, 1), header(1, 1, 16, 4), header(4, 1, 8, 0))
  file = png_of([kind, data_chunk([0, 1, 2, 3, 4])])
  expect png.decode(file).height == 1 and streamed(file, 100, true) is none
}

test "a large file that claims a huge picture is left for the plain decoder to judge"
    with Fs, Disk, FileInfo, FileControl = FakeDisk.new() {
  (width, height) =
    each((u32(1 << 20), u32(1 << 20)), (u32(1), u32(1 << 30)), (u32(1 << 30), u32(1)))
  var buffer = png_of([header(width, height, 8, 6)]), stream = PngStream()
  Fs.files["huge.png"] = buffer
  file = io.open("huge.png")
  expect stream.scan(:file(file), 1 << 40, edit buffer, header_size) is none
  expect Disk.read_at never called and Disk.read_at_yielding never called
}
