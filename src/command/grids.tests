// Sheets that are cut by --grid.
import server/scenarios { CommandResult, run_command, write_file }
import ./machine { cut_pgm, flag, flag_text, on_machine, write_sketch }

test "each frame of a grid has the whole budget, and they have a total" with scenarios {
  on_machine(() => {
    write_sketch("walk.pgm", ["+.+++...", "........", "....+..+", "....+..+"])
    stdout = """
      walk.pgm#0: 4x2 at 0,0
        blend 1x1 at 0,0
        blend 2x1 at 2,0
        saves 5 of 8 pixels (62.5%), draws 0 solid and 3 blended
      walk.pgm#1: 4x2 at 4,0
        blend 1x1 at 4,0
        saves 7 of 8 pixels (87.5%), draws 0 solid and 1 blended
      walk.pgm#2: 4x2 at 0,2
        saves 8 of 8 pixels (100.0%), draws 0 solid and 0 blended
      walk.pgm#3: 4x2 at 4,2
        blend 1x2 at 4,2
        blend 1x2 at 7,2
        saves 4 of 8 pixels (50.0%), draws 0 solid and 4 blended
      4 frames: saves 24 of 32 pixels (75.0%), draws 0 solid and 8 blended

      """
    expect run_command("--grid 4x2 -b 2 walk.pgm") == CommandResult { stdout }
  })
}

test "a sheet with a pixel left over is refused, and the others go on" with scenarios {
  on_machine(() => {
    write_sketch("blank.pgm", ["..."])
    write_file("cut.pgm", cut_pgm)
    write_sketch("bad.pgm", ["++...", "....+", "+...."])
    write_sketch("good.pgm", [".++..", "...+.", "....."])
    result = run_command("--grid 2x2 -f json bad.pgm blank.pgm cut.pgm good.pgm")
    expect result.exit_code == 1
    expect result.stdout.lines() == [
      `{"file":"good.pgm","frame":"0","x":0,"y":0,"width":2,"height":2,"rectangles":[`
        + `{"x":1,"y":0,"width":1,"height":1,"solid":false,"draw":{"x":1,"y":0,"width":1,"height":1}}`
        + `],"pixels":{"solid":0,"blended":1,"saved":3}}`,
      `{"file":"good.pgm","frame":"1","x":2,"y":0,"width":2,"height":2,"rectangles":[`
        + `{"x":2,"y":0,"width":1,"height":1,"solid":false,"draw":{"x":0,"y":0,"width":1,"height":1}},`
        + `{"x":3,"y":1,"width":1,"height":1,"solid":false,"draw":{"x":1,"y":1,"width":1,"height":1}}`
        + `],"pixels":{"solid":0,"blended":2,"saved":2}}`,
    ]
    expect result.stderr == """
      sprite-trim: bad.pgm: the visible pixel at 4,1 is in no frame, so the grid may be wrong
      sprite-trim: blank.pgm: the picture is too small for a whole frame
      sprite-trim: cut.pgm: the PGM ends before its last pixel

      """
  })
}

test "runs stop at a frame's edges, and rows keep the sheet's numbers" with scenarios {
  on_machine(() => {
    stdout = """
      -#0: 3x1 at 0,0
        row 0: 1 clear, 2 translucent
      -#1: 3x1 at 3,0
        row 0: 2 translucent, 1 clear
      -#2: 3x1 at 0,1
        row 1: 2 translucent, 1 clear
      -#3: 3x1 at 3,1
        row 1: 2 clear, 1 translucent

      """
    expect run_command("--grid 3x1 -f runs -", input: "P5 6 2 255\n\0xxxx\0xx\0\0\0x")
      == CommandResult { stdout }
  })
}

test "the total is of the frames that were printed, from all the sheets" with scenarios {
  on_machine(() => {
    write_sketch("flag.pgm", flag)
    write_sketch("blank.pgm", ["..."])
    expect run_command("--grid 5x3 flag.pgm blank.pgm").stdout
      == flag_text.replace("flag.pgm: 5x3", "flag.pgm#0: 5x3 at 0,0")
    sheets = "flag.pgm blank.pgm ".repeat(70)
    expect run_command("--grid 5x1 {sheets.trim()}").stdout.lines().last()
      == "210 frames: saves 630 of 1050 pixels (60.0%), draws 210 solid and 210 blended"
  })
}

test "large and small sheets are printed in the order given" with scenarios {
  on_machine(() => {
    names = List.filled_by(40, i => "{i}.pgm")
    frame_counts = List.filled_by(40, i => if i % 19 == 1 { 900 } else { 2 })
    var expected = List<Text>()
    for i, name in names {
      write_sketch(name, ["#".repeat(frame_counts[i])])
      for x in 0..frame_counts[i] { expected += ["{name}#{x}: 1x1 at {x},0", "  row 0: 1 solid"] }
    }

    printed = run_command("--grid 1x1 -f runs {names.join(" ")}").stdout
    expect printed.lines().map(line => "{line}") == expected
  })
}
