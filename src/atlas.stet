// Reads the JSON description of an atlas, as TexturePacker and Aseprite write it.
must not panic

import json { Node }
import ./frame { Frame }
import ./picture { Edge, Side, max_side }
import ./scans { Scan }

// `image` is the picture's path, as it's written, and `size` is its stated width and height.
pub data Atlas { image: Text, size: (Edge, Edge)? = none, frames: List<Frame> }

pub data AtlasError { message: Text }

// A repeated name is looked for below, where it can be named, and doesn't matter in other fields.
const lenient = json.Options { allow_duplicates: true, keep_deeper_raw: true }

spec fn have_own_names(frames: [Frame]) -> Bool {
  every i in 0..frames.size {
    every j in 0..i { frames[i].name != frames[j].name }
  }
}

pub fn parse(description: [u8]) -> Atlas {
  claim if succeeds { result.frames.size > 0 and have_own_names(result.frames) }

  {
    doc = json.parse_with(description, lenient)
    meta = field(doc.root(), "meta")
    Atlas {
      image: field(meta, "image").text(),
      size: read_size(field(meta, "size")),
      frames: read_frames(field(doc.root(), "frames")),
    }
  } catch json.Error(e) {
    fail AtlasError { message: explain(e) }
  }
}

fn read_size(size: Node) -> (Edge, Edge)? {
  if size.has_value() { (number(size, "w"), number(size, "h")) } else { none }
}

fn read_frames(entries: Node) -> List<Frame> {
  claim if succeeds { result.size > 0 and have_own_names(result) }

  var frames = List<Frame>()
  match entries.value() {
    :object(members) => for member in members { frames.push(read_frame(member.name, member.value)) }
    :list(items) => for item in items {
      frames.push(read_frame(field(item, "filename").text(), item))
    }
    else => fail entries.error("must be an object or a list")
  }

  if frames.is_empty() { fail AtlasError { message: "there are no frames" } }
  var names = Set<Text>()
  for at, frame in frames {
    invariant have_own_names(frames[..at]) and every i in 0..at { names.has(frames[i].name) }

    if names.has(frame.name) { fail fault_in(frame.name, "another frame has the same name") }
    names.add(frame.name)
  }

  frames
}

fn read_frame(name: Str, entry: Node) -> Frame {
  {
    box = field(entry, "frame")
    (left, top, w, h) = (number(box, "x"), number(box, "y"), number(box, "w"), number(box, "h"))
    (rotated, source) = (field(entry, "rotated"), field(entry, "spriteSourceSize"))
    is_rotated = rotated.has_value() and rotated.bool()
    (offset_x, offset_y) = if source.has_value() {
      (number(source, "x"), number(source, "y"))
    } else {
      (0, 0)
    }

    if w == 0 or h == 0 { fail fault_in(name, "it's empty") }

    (width, height) = if is_rotated { (h, w) } else { (w, h) }
    Frame { name, left, top, width, height, is_rotated, offset_x, offset_y }
  } catch json.Error(e) {
    fail fault_in(name, explain(e))
  }
}

// The field may be missing. It can't be given twice, since other readers may take either one.
fn field(object: Node, name: Str) -> Node {
  value = object.at(name)
  if object.entries().filter(member => member.name == name).size > 1 {
    fail value.error("is given twice")
  }

  if value.value() is :null { fail value.error("can't be null") }
  value
}

fn number(object: Node, name: Str) -> Edge {
  value = field(object, name)
  if value.value() is :number(_) {
    return value.decimal(0, max_side, places: 0) catch _ { fail not_a_number(value) }
  }

  fail not_a_number(value)
}

fn not_a_number(value: Node) -> json.Error {
  value.error("must be a whole number from 0 to {max_side}")
}

fn explain(error: json.Error) -> Text {
  "{if error.path.is_empty() { "the description" } else { error.path[..] }} {error.reason}"
}

fn fault_in(name: Str, reason: Str) -> AtlasError {
  AtlasError { message: "frame \"{name}\": {reason}" }
}

// Returns the picture's path from the current folder, given the description's own.
pub fn Atlas.image_from(self, description: Str) -> Text {
  (folder, file_name) = description.cut_last('/')
  if file_name is none or @image.starts_with("/") { @image } else { "{folder}/{@image}" }
}

// Fails unless the picture has any size that's stated, and all the frames are inside it.
pub fn Atlas.check_fit(self, sheet: Scan) {
  claim succeeds
    == ((@size is none or @size == (sheet.width, sheet.height))
      and every frame in @frames { frame.fits(sheet) })

  if @size is some((width, height)) and (width != sheet.width or height != sheet.height) {
    fail AtlasError {
      message: "meta.size is {width}x{height}, but the picture is {sheet.width}x{sheet.height}",
    }
  }

  for frame in @frames {
    if not frame.fits(sheet) {
      fail fault_in(frame.name, "it reaches outside the {sheet.width}x{sheet.height} picture")
    }
  }
}
