// Builds atlas descriptions for tests. Fields are given as JSON text, so a test can get them wrong.

// `frames` comes from `by_name` or `in_list`, and `meta` has any fields besides the picture's name.
pub fn description_of(image: Str, frames: Str, meta: [Str] = []) -> Text {
  more = meta.map(field => ", {field}").join("")
  "\{\"frames\": {frames}, \"meta\": \{\"image\": \"{image}\"{more}}}"
}

// Each entry is a frame's name and its fields.
pub fn by_name(entries: [(Str, Str)]) -> Text {
  "\{{entries.map(((name, fields)) => "\"{name}\": \{{fields}}").join(", ")}}"
}

pub fn in_list(entries: [(Str, Str)]) -> Text {
  "[{entries.map(((name, fields)) => "\{\"filename\": \"{name}\", {fields}}").join(", ")}]"
}

pub fn frame_field(x: Int, y: Int, w: Int, h: Int) -> Text {
  "\"frame\": \{\"x\": {x}, \"y\": {y}, \"w\": {w}, \"h\": {h}}"
}

pub fn size_field(w: Int, h: Int) -> Text { "\"size\": \{\"w\": {w}, \"h\": {h}}" }
