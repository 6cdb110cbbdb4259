import gzip
import random
import system { FakeDisk }
import ./png_chunks { ColorType }
import ./png_samples { chunk, data_chunk, filtered_rows, header, png_of }
import ./samples { painting, pgm_of, uniform }

type Kind = pgm | rgba | gray_alpha
type Damage = none_at_all | cut_short | missing_row
data Sample { seed: u32, kind: Kind, damage: Damage }
type Samples = List<Sample> where it.size <= 4

fn file_of(picture: Picture, sample: Sample) -> List<u8> {
  missing = if sample.damage is :missing_row { picture.width } else { 0 }
  var file = if sample.kind is :pgm {
    whole = pgm_of(picture)
    whole[..whole.size - missing].list()
  } else {
    (channels, color) = if sample.kind is :rgba { (4, u8(6)) } else { (2, u8(4)) }
    kept = picture.alpha[..picture.alpha.size - missing]
    rows = kept.chunks(picture.width).map(row => row.flat_map(each => List.filled(channels, each)))
    var rng = random.new(sample.seed)
    data = data_chunk(filtered_rows(rows, channels, edit rng))
    png_of([header(u32(picture.width), u32(picture.height), 8, color), data])
  }

  if sample.damage is :cut_short { file.pop() }
  file
}

// A loader's buffers still hold the last picture, which mustn't fill in for what's missing.
test "a picture's scan doesn't depend on what was loaded before it" (
  samples: Samples,
  is_whole: Bool,
) {
  var loader = Loader { pngs: PngStream(if is_whole { 1 << 40 } else { 0 }) }
  for sample in samples {
    picture = painting(sample.seed)
    scan = loader.load_bytes(file_of(picture, Sample { ..sample, damage: :none_at_all }))
    expect scan == Scan(picture)
    if sample.damage is not :none_at_all {
      expect loader.load_bytes(file_of(picture, sample)) fails _
    }
  }
}

// libpng ignores such a chunk, so a game would draw the pixel that it calls clear.
test "a PNG whose tRNS chunk comes after its pixels is refused" {
  black = data_chunk([0, 0])
  var loader = Loader()
  expect loader.load_bytes(png_of([header(1, 1, 8, 0), black, chunk("tRNS", [0, 0])])) fails _
}

// One pixel, with these chunks between IHDR and IEND. The IDAT chunks share out its data.
fn png_with(names: [Str], color: ColorType) -> List<u8> {
  data = gzip.compress(List.filled(1 + color.channels, u8(0)), format: :zlib)
  parts = names.count(name => name == "IDAT")
  var chunks: List<List<u8>> = [header(1, 1, 8, color.code)], done = 0
  for name in names {
    chunks.push(match name {
      "IDAT" => chunk(name, data[done * data.size / parts..(done + 1) * data.size / parts])
      "tRNS" =>
        chunk(name, List.filled(if color is :indexed { 1 } else { 2 * color.channels }, u8(0)))
      else => chunk(name, "rgb")
    })

    done += Int(name == "IDAT")
  }

  png_of(chunks)
}

test "a PNG is accepted exactly when the standard allows its sequence of chunks" {
  (color, kinds) = (each(ColorType.all), ["PLTE", "tRNS", "IDAT", "tEXt", "tE?t"])
  var loader = Loader()
  for number in 0..kinds.size.pow(5) {
    names = List.filled_by(5, place => kinds[number / kinds.size.pow(place) % kinds.size])
    pixels = "IDAT".repeat(names.count(name => name == "IDAT"))
    openings =
      ["PLTE", "PLTEtRNS", "", "tRNS"].first_items(if color is :indexed { 2 } else { 4 }).list()
    is_allowed = pixels != ""
      and names.join("").contains(pixels)
      and openings.any(opening => names.join("").replace("tEXt", "") == opening + pixels)

    file = png_with(names, color)
    if is_allowed { _ = loader.load_bytes(file) } else { expect loader.load_bytes(file) fails _ }
  }
}

test "a large file that isn't a picture is refused from its first piece"
    with Fs, Disk, FileInfo, FileControl = FakeDisk.new() {
  Fs.files["movie"] = List.filled(3 * piece_size, u8(7))
  var loader = Loader()
  expect loader.load_file("movie") fails UnknownFormat {}
  expect Disk.read_at.calls.size + Disk.read_at_yielding.calls.size == 1
}

test "a read that fails is tried again, and is never taken for clear pixels"
    with Fs, Disk, FileInfo, FileControl = FakeDisk.new() {
  Fs.files["solid.pgm"] = pgm_of(uniform(500, 600, 255))
  var loader = Loader()
  Disk.read_at_yielding.answer_next(each(:failed(:busy), :ok(0)))
  scan = loader.load_file("solid.pgm")
  expect scan.is_solid(scan.whole())
}
