import ./atlas_samples { by_name, description_of, frame_field, in_list }
import ./samples { sketch }

const box = frame_field(1, 2, 3, 4)
const plain = Frame { name: "hat", left: 1, top: 2, width: 3, height: 4 }

fn with_hat(fields: Str, meta: [Str] = []) -> Text {
  description_of("a.png", by_name([("hat", fields)]), meta)
}

fn refusal(description: Str) -> Text {
  _ = parse(description) catch e { return e.message }
  "accepted"
}

test "frames keep their order, in an object or in a list" {
  frames = each(
    by_name([("z", box), ("10", box), ("2", `"filename": "z", ` + box)]),
    in_list([("z", box), ("10", box), ("2", box)]),
  )

  expect parse(description_of("a.png", frames))
    == Atlas { image: "a.png", frames: ["z", "10", "2"].map(name => Frame { ..plain, name }) }
}

test "fields may come in any order" {
  description = `{"meta": {"image": "a.png"}, "frames": [{` + box + `, "filename": "hat"}]}`
  expect parse(description) == Atlas { image: "a.png", frames: [plain] }
}

test "a rotated frame lies h wide and w high, and its offset is left as it is" {
  source = `"spriteSourceSize": {"x": 5, "y": 2147483647}`
  expect parse(with_hat(`"rotated": true, ` + "{box}, {source}")).frames
    == [Frame { ..plain, width: 4, height: 3, is_rotated: true, offset_x: 5, offset_y: max_side }]
  expect parse(with_hat(`"rotated": false, ` + box)).frames == [plain]
}

test "a whole number may be written in any way" {
  expect parse(with_hat(`"frame": {"x": 1.0, "y": 0.2e1, "w": 300E-2, "h": 4}`)).frames == [plain]
  expect parse(with_hat(box.replace("1", "-0"))).frames == [Frame { ..plain, left: 0 }]
}

test "other fields are ignored, whatever they hold" {
  other = each(
    `"trimmed": 7, "sourceSize": null, "duration": -1e999`,
    `"pivot": 1, "pivot": {"x": 1, "x": 2}`,
    `"spriteSourceSize": {"x": 0, "y": 0, "w": -1, "h": "?"}`,
    `"deep": ` + "[".repeat(500) + "]".repeat(500),
  )

  expect parse(with_hat("{other}, {box}")).frames == [plain]
}

test "each number that's used has to be there, whole and in range" {
  wrong = each("-1", "2147483648", "1e99", "0.5", `"1"`, `"1.000000000000000000"`, "true", "[1]")
  entry = box + `, "spriteSourceSize": {"x": 5, "y": 6}`
  paths = ["frame.x", "frame.y", "frame.w", "frame.h", "spriteSourceSize.x", "spriteSourceSize.y"]
  for i, path in paths {
    message = `frame "hat": frames.hat.` + "{path} must be a whole number from 0 to 2147483647"
    expect refusal(with_hat(entry.replace("{i + 1}", wrong))) == message
    expect refusal(with_hat(entry.replace("\": {i + 1}", "_\": 1"))) == message
  }
}

test "a stated size is read, and anything else in it is ignored" (width: Edge, height: Edge) {
  size = "\{\"h\": {height}, \"x\": null, \"x\": 1, \"w\": {width}.0}"
  expect parse(with_hat(box, [`"size": ` + size])).size == (width, height)
}

test "a stated size keeps the rules for other fields" {
  for (size, message) in [
    ("[4, 6]", "meta.size must be an object"),
    (`"4x6"`, "meta.size must be an object"),
    (`{"w": 4, "w": 4, "h": 6}`, "meta.size.w is given twice"),
    (`{"w": 4, "h": null}`, "meta.size.h can't be null"),
  ] {
    expect refusal(with_hat(box, [`"size": ` + size])) == message
  }

  width = each("", `"w": -1, `, `"w": 0.5, `, `"w": 2147483648, `)
  expect refusal(with_hat(box, ["\"size\": \{{width}\"h\": 6}"]))
    == "meta.size.w must be a whole number from 0 to 2147483647"
}

test "a description that's wrong as a whole is refused" {
  for (description, message) in [
    ("", "the description must be JSON, but is empty"),
    (`{"frames": {`, "the description must be JSON, but ends too soon"),
    ("[]", "the description must be an object"),
    (`{"frames": []}`, "meta is needed"),
    (`{"meta": {}}`, "meta.image is needed"),
    (`{"meta": {"image": 7}}`, "meta.image must be a string"),
    (`{"meta": {"image": "a"}}`, "frames must be an object or a list"),
    (`{"meta": {"image": "a", "image": "b"}}`, "meta.image is given twice"),
  ] {
    expect refusal(description) == message
  }

  expect refusal(description_of("a.png", each("[]", "\{}"))) == "there are no frames"
  expect refusal(description_of("a.png", "[\{{box}}]")) == "frames[0].filename is needed"
}

test "a frame that's at fault is named" {
  for (fields, reason) in [
    ("", "frames.hat.frame is needed"),
    (`"frame": [1, 2, 3, 4]`, "frames.hat.frame must be an object"),
    (box.replace("3", "0"), "it's empty"),
    (box.replace("4", "0"), "it's empty"),
    ("{box}, {box}", "frames.hat.frame is given twice"),
    (box + `, "rotated": 1`, "frames.hat.rotated must be true or false"),
    (box + `, "rotated": null`, "frames.hat.rotated can't be null"),
    (box + `, "spriteSourceSize": null`, "frames.hat.spriteSourceSize can't be null"),
  ] {
    expect refusal(with_hat(fields)) == `frame "hat": ` + reason
  }
}

test "a repeated name is refused, however it's spelled" {
  frames =
    each(by_name([("a", box), ("b", box), (`\u0061`, box)]), in_list([("a", box), ("a", box)]))

  expect refusal(description_of("a.png", frames)) == `frame "a": another frame has the same name`
}

test "a frame has to be inside the picture, as it lies" {
  sheet = Scan(sketch(List<Str>.filled(6, "....")))
  parse(with_hat(box)).check_fit(sheet)
  fields = each(box + `, "rotated": true`, box.replace("2", "3"), box.replace("1", "2147483647"))
  expect parse(with_hat(fields)).check_fit(sheet) fails AtlasError {
    message: `frame "hat": it reaches outside the 4x6 picture`,
  }
}

test "the picture is found from the description's folder" {
  atlas = Atlas { image: "../a.png", frames: [] }
  expect atlas.image_from(each("a.json", "-")) == "../a.png"
  expect atlas.image_from("art/ui/a.json") == "art/ui/../a.png"
  expect atlas.image_from("/a.json") == "/../a.png"
  expect Atlas { ..atlas, image: "/a.png" }.image_from("art/a.json") == "/a.png"
}
