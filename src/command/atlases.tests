// Sheets that are described by --atlas.
import server/scenarios { CommandResult, run_command, write_file }
import ../atlas_samples { by_name, description_of, frame_field, in_list, size_field }
import ./machine { cut_pgm, on_machine, write_sketch }

test "an atlas's rectangles are given on the sheet, and in the upright sprite" with scenarios {
  on_machine(() => {
    write_sketch("art/items.pgm", ["++.....+", "+.++..+.", "..++..+.", "........", "....+..."])
    sword = frame_field(4, 1, 4, 3)
      + `, "rotated": true, "trimmed": true, "sourceSize": {"w": 32, "h": 32}`
      + `, "spriteSourceSize": {"x": 10, "y": 20, "w": 4, "h": 3}`
    gem = frame_field(2, 1, 2, 2)
      + `, "rotated": false, "trimmed": true, "sourceSize": {"w": 8, "h": 8}`
      + `, "spriteSourceSize": {"x": 3, "y": 1, "w": 2, "h": 2}`
    frames = by_name([("sword", sword), ("gem", gem)])
    write_file("art/items.json", description_of("items.pgm", frames, [`"scale": "1"`]))
    result = run_command("--atlas -f json art/items.json")
    expect result.exit_code == 0
    expect result.stdout.lines() == [
      `{"file":"art/items.json","frame":"sword","x":4,"y":1,"width":3,"height":4,"rectangles":[`
        + `{"x":6,"y":1,"width":1,"height":2,"solid":false,`
        + `"draw":{"x":10,"y":20,"width":2,"height":1}},`
        + `{"x":4,"y":4,"width":1,"height":1,"solid":false,`
        + `"draw":{"x":13,"y":22,"width":1,"height":1}}],`
        + `"pixels":{"solid":0,"blended":3,"saved":9}}`,
      `{"file":"art/items.json","frame":"gem","x":2,"y":1,"width":2,"height":2,"rectangles":[`
        + `{"x":2,"y":1,"width":2,"height":2,"solid":false,`
        + `"draw":{"x":3,"y":1,"width":2,"height":2}}],`
        + `"pixels":{"solid":0,"blended":4,"saved":0}}`,
    ]
  })
}

test "frames may overlap, but one outside the picture refuses its whole atlas" with scenarios {
  on_machine(() => {
    write_sketch("ui.pgm", ["+.++", "..++"])
    bad = in_list([
      ("fine", frame_field(0, 0, 1, 1)),
      ("banner", frame_field(0, 0, 4, 2) + `, "rotated": true`),
    ])
    good = in_list([
      ("ok", frame_field(1, 0, 3, 2) + `, "duration": 100`),
      ("bar", frame_field(0, 0, 4, 1)),
      ("also ok", frame_field(1, 0, 3, 2)),
    ])
    write_file("bad.json", description_of("ui.pgm", bad))
    write_file("ui.json", description_of("ui.pgm", good))
    expect run_command("--atlas -b 1 bad.json ui.json") == CommandResult {
      exit_code: 1,
      stdout: """
        ui.json#ok: 3x2 at 1,0
          blend 2x2 at 2,0
          saves 2 of 6 pixels (33.3%), draws 0 solid and 4 blended
        ui.json#bar: 4x1 at 0,0
          blend 4x1 at 0,0
          saves 0 of 4 pixels (0.0%), draws 0 solid and 4 blended
        ui.json#also ok: 3x2 at 1,0
          blend 2x2 at 2,0
          saves 2 of 6 pixels (33.3%), draws 0 solid and 4 blended
        3 frames: saves 4 of 16 pixels (25.0%), draws 0 solid and 12 blended

        """,
      stderr: "sprite-trim: bad.json: frame \"banner\": it reaches outside the 4x2 picture\n",
    }
  })
}

test "an unreadable description or picture is named, and the others go on" with scenarios {
  on_machine(() => {
    write_file("cut.pgm", cut_pgm)
    write_sketch("ui.pgm", ["+.++", "..++"])
    dot = by_name([("dot", frame_field(0, 0, 2, 2))])
    write_file("lost.json", description_of("gone.png", dot))
    write_file("cut.json", description_of("cut.pgm", dot))
    write_file("dash.json", description_of("-", dot))
    write_file("half.json", description_of("ui.pgm", dot)[..20])
    files = "lost.json cut.json dash.json half.json gone.json -"
    expect run_command("--atlas {files}", input: description_of("ui.pgm", dot)) == CommandResult {
      exit_code: 1,
      stdout: """
        -#dot: 2x2 at 0,0
          blend 1x1 at 0,0
          saves 3 of 4 pixels (75.0%), draws 0 solid and 1 blended

        """,
      stderr: """
        sprite-trim: lost.json: gone.png: no such file or folder
        sprite-trim: cut.json: cut.pgm: the PGM ends before its last pixel
        sprite-trim: dash.json: -: no such file or folder
        sprite-trim: half.json: the description must be JSON, but ends too soon
        sprite-trim: gone.json: no such file or folder

        """,
    }
  })
}

test "a description is checked before its picture is opened" with scenarios {
  on_machine(() => {
    twins = in_list([("helmet", frame_field(0, 0, 1, 1)), ("helmet", frame_field(1, 0, 1, 1))])
    write_file("twins.json", description_of("gone.pgm", twins))
    stderr = "sprite-trim: twins.json: frame \"helmet\": another frame has the same name\n"
    expect run_command("--atlas twins.json") == CommandResult { exit_code: 1, stderr }
  })
}

test "a picture may be above its description, and a draw position past 31 bits" with scenarios {
  on_machine(() => {
    write_sketch("ui.pgm", [".+"])
    far = frame_field(0, 0, 2, 1) + `, "spriteSourceSize": {"x": 2147483647, "y": 0}`
    write_file("art/far.json", description_of("../ui.pgm", by_name([("far", far)])))
    stdout = `{"file":"art/far.json","frame":"far","x":0,"y":0,"width":2,"height":1,"rectangles":[`
      + `{"x":1,"y":0,"width":1,"height":1,"solid":false,`
      + `"draw":{"x":2147483648,"y":0,"width":1,"height":1}}],`
      + `"pixels":{"solid":0,"blended":1,"saved":1}}`
      + "\n"
    expect run_command("--atlas -f json art/far.json") == CommandResult { stdout }
  })
}

const ui_frames = by_name([("ok", frame_field(0, 0, 4, 2))])

const ui_text = """
  #ok: 4x2 at 0,0
    blend 2x2 at 1,0
    saves 4 of 8 pixels (50.0%), draws 0 solid and 4 blended

  """

fn outdated(name: Str, stated: Str, actual: Str) -> CommandResult {
  message = "meta.size is {stated}, but the picture is {actual}"
  CommandResult { exit_code: 1, stderr: "sprite-trim: {name}: {message}\n" }
}

test "a sheet that's exported at another size needs a new description" with scenarios {
  on_machine(() => {
    write_sketch("fx.pgm", ["....", "....", "..++", "..++"])
    before = by_name([("spark", frame_field(0, 0, 2, 2))])
    write_file("fx.json", description_of("fx.pgm", before, [size_field(2, 2)]))
    expect run_command("--atlas fx.json") == outdated("fx.json", "2x2", "4x4")

    write_sketch("fx.pgm", ["....", ".++.", ".++.", "...."])
    after = by_name([("spark", frame_field(1, 1, 2, 2))])
    write_file("fx.json", description_of("fx.pgm", after, [size_field(4, 4)]))
    expect run_command("--atlas --margin 1 fx.json") == CommandResult {
      stdout: """
        fx.json#spark: 2x2 at 1,1
          blend 2x2 at 1,1
          saves 0 of 4 pixels (0.0%), draws 0 solid and 4 blended

        """,
    }
  })
}

test "a wrong size is reported before a frame that's outside, and the others go on" with scenarios {
  on_machine(() => {
    write_sketch("ui.pgm", [".++.", ".++."])
    outside = by_name([("ok", frame_field(5, 0, 3, 2))])
    write_file("ui.json", description_of("ui.pgm", outside, [size_field(8, 2)]))
    expect run_command("--atlas ui.json") == outdated("ui.json", "8x2", "4x2")
    input = description_of("ui.pgm", ui_frames, [size_field(4, 3)])
    expect run_command("--atlas -f runs -", input) == outdated("-", "4x3", "4x2")

    half = by_name([("ok", frame_field(0, 0, 2, 2))])
    write_file("turned.json", description_of("ui.pgm", half, [size_field(2, 4)]))
    write_file("ui.json", description_of("ui.pgm", ui_frames, [size_field(4, 2)]))
    stdout = `{"file":"ui.json","frame":"ok","x":0,"y":0,"width":4,"height":2,"rectangles":[`
      + `{"x":1,"y":0,"width":2,"height":2,"solid":false,"draw":{"x":1,"y":0,"width":2,"height":2}}`
      + `],"pixels":{"solid":0,"blended":4,"saved":4}}`
      + "\n"
    expect run_command("--atlas -f json turned.json ui.json")
      == CommandResult { ..outdated("turned.json", "2x4", "4x2"), stdout }
  })
}

test "a size that's right or missing changes nothing, whatever is beside it" with scenarios {
  on_machine(() => {
    write_sketch("ui.pgm", [".++.", ".++."])
    meta = [`"size": {"w": 4.0, "h": 2, "unit": null}`, `"scale": "0.5"`]
    write_file("stated.json", description_of("ui.pgm", ui_frames, meta))
    write_file("plain.json", description_of("ui.pgm", ui_frames))
    total = "2 frames: saves 8 of 16 pixels (50.0%), draws 0 solid and 8 blended\n"
    expect run_command("--atlas stated.json plain.json")
      == CommandResult { stdout: "stated.json{ui_text}plain.json{ui_text}{total}" }
  })
}

test "a size that's mistyped, incomplete, null or repeated is refused" with scenarios {
  on_machine(() => {
    write_sketch("ui.pgm", [".++.", ".++."])
    size = size_field(4, 2)
    write_file("word.json", description_of("ui.pgm", ui_frames, [`"size": {"w": "4", "h": 2}`]))
    write_file("half.json", description_of("ui.pgm", ui_frames, [`"size": {"w": 4}`]))
    write_file("null.json", description_of("ui.pgm", ui_frames, [`"size": null`]))
    write_file("twice.json", description_of("ui.pgm", ui_frames, [size, size]))
    write_file("ui.json", description_of("ui.pgm", ui_frames, [size]))
    expect run_command("--atlas word.json half.json null.json twice.json ui.json")
      == CommandResult {
        exit_code: 1,
        stdout: "ui.json{ui_text}",
        stderr: """
          sprite-trim: word.json: meta.size.w must be a whole number from 0 to 2147483647
          sprite-trim: half.json: meta.size.h must be a whole number from 0 to 2147483647
          sprite-trim: null.json: meta.size can't be null
          sprite-trim: twice.json: meta.size is given twice

          """,
      }
  })
}
