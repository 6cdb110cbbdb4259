// What --margin does to pictures and frames.
import server/scenarios { CommandResult, run_command, write_file }
import ../atlas_samples { by_name, description_of, frame_field }
import ../samples { pgm_of, sketch }
import ./machine { on_machine, write_sketch }

const spark = ["........", "........", "...++...", "...++...", "........", "........"]

test "a margin makes the rectangles reach further out, and 0 is the same as none" with scenarios {
  on_machine(() => {
    write_sketch("spark.pgm", spark)
    expect run_command("--margin 1 spark.pgm") == CommandResult {
      stdout: """
        spark.pgm: 8x6
          blend 4x4 at 2,1
          saves 32 of 48 pixels (66.6%), draws 0 solid and 16 blended

        """,
    }

    expect run_command(each("--margin 0 -", "-"), input: pgm_of(sketch(spark))) == CommandResult {
      stdout: """
        -: 8x6
          blend 2x2 at 3,2
          saves 44 of 48 pixels (91.6%), draws 0 solid and 4 blended

        """,
    }
  })
}

test "margins keep to the budget and count as drawn, and a clear picture has none" with scenarios {
  on_machine(() => {
    gap = ".".repeat(16)
    write_sketch("pair.pgm", [gap, gap, gap, "...+............", "...........++...", gap, gap, gap])
    write_sketch("clear.pgm", ["....", "....", "...."])
    expect run_command("--margin 2 -f json pair.pgm") == CommandResult {
      stdout: `{"file":"pair.pgm","width":16,"height":8,"rectangles":[`
        + `{"x":1,"y":1,"width":5,"height":5,"solid":false},`
        + `{"x":9,"y":2,"width":6,"height":5,"solid":false}],`
        + `"pixels":{"solid":0,"blended":55,"saved":73}}`
        + "\n",
    }

    expect run_command("--margin 1 -b 1 pair.pgm clear.pgm") == CommandResult {
      stdout: """
        pair.pgm: 16x8
          blend 12x4 at 2,2
          saves 80 of 128 pixels (62.5%), draws 0 solid and 48 blended
        clear.pgm: 4x3
          saves 12 of 12 pixels (100.0%), draws 0 solid and 0 blended
        2 pictures: saves 92 of 140 pixels (65.7%), draws 0 solid and 48 blended

        """,
    }
  })
}

test "a solid shape's margin is blended, and stops at the picture's edges" with scenarios {
  on_machine(() => {
    write_sketch("brick.pgm", ["###..", "###..", "....."])
    expect run_command("--margin 1 brick.pgm").stdout == """
      brick.pgm: 5x3
        solid 3x2 at 0,0
        blend 1x2 at 3,0
        blend 4x1 at 0,2
        saves 3 of 15 pixels (20.0%), draws 6 solid and 6 blended

      """
    expect run_command("--margin 64 -b 1 brick.pgm").stdout == """
      brick.pgm: 5x3
        blend 5x3 at 0,0
        saves 0 of 15 pixels (0.0%), draws 0 solid and 15 blended

      """
  })
}

test "each frame of a grid gets a margin" with scenarios {
  on_machine(() => {
    gap = ".".repeat(14)
    write_sketch("walk.pgm", [gap, gap, "..+......+++..", gap, gap])
    expect run_command("--grid 7x5 --margin 1 walk.pgm") == CommandResult {
      stdout: """
        walk.pgm#0: 7x5 at 0,0
          blend 3x3 at 1,1
          saves 26 of 35 pixels (74.2%), draws 0 solid and 9 blended
        walk.pgm#1: 7x5 at 7,0
          blend 5x3 at 8,1
          saves 20 of 35 pixels (57.1%), draws 0 solid and 15 blended
        2 frames: saves 46 of 70 pixels (65.7%), draws 0 solid and 24 blended

        """,
    }
  })
}

test "a margin doesn't reach into the next frame, or count as left over" with scenarios {
  on_machine(() => {
    write_sketch("walk.pgm", ["......", "..+...", "......"])
    stdout = """
      walk.pgm#0: 3x2 at 0,0
        blend 2x2 at 1,0
        saves 2 of 6 pixels (33.3%), draws 0 solid and 4 blended
      walk.pgm#1: 3x2 at 3,0
        saves 6 of 6 pixels (100.0%), draws 0 solid and 0 blended
      2 frames: saves 8 of 12 pixels (66.6%), draws 0 solid and 4 blended

      """
    expect run_command("--grid 3x2 --margin 1 walk.pgm") == CommandResult { stdout }

    // Nor does it make up a whole frame.
    write_sketch("tiny.pgm", ["++"])
    stderr = "sprite-trim: tiny.pgm: the picture is too small for a whole frame\n"
    expect run_command("--grid 3x2 --margin 1 tiny.pgm walk.pgm")
      == CommandResult { exit_code: 1, stdout, stderr }
  })
}

test "a draw box includes the margin" with scenarios {
  on_machine(() => {
    (gap, dart) = ("..........", "....+.....")
    write_sketch("items.pgm", [gap, gap, gap, dart, dart, gap, gap, gap, gap])
    fields = frame_field(2, 1, 7, 6)
      + `, "rotated": true, "spriteSourceSize": {"x": 10, "y": 20, "w": 7, "h": 6}`
    write_file("items.json", description_of("items.pgm", by_name([("dart", fields)])))
    expect run_command("--atlas --margin 1 -f json items.json") == CommandResult {
      stdout: `{"file":"items.json","frame":"dart","x":2,"y":1,"width":6,"height":7,"rectangles":[`
        + `{"x":3,"y":2,"width":3,"height":4,"solid":false,`
        + `"draw":{"x":11,"y":22,"width":4,"height":3}}],`
        + `"pixels":{"solid":0,"blended":12,"saved":30}}`
        + "\n",
    }
  })
}

test "a margin doesn't change the runs" with scenarios {
  on_machine(() => {
    write_sketch("spark.pgm", spark)
    expect run_command("--margin 1 -f runs spark.pgm") == CommandResult {
      stdout: """
        spark.pgm: 8x6
          row 0: 8 clear
          row 1: 8 clear
          row 2: 3 clear, 2 translucent, 3 clear
          row 3: 3 clear, 2 translucent, 3 clear
          row 4: 8 clear
          row 5: 8 clear

        """,
    }

    expect run_command("--margin 1 --grid 4x3 -f runs spark.pgm")
      == run_command("--grid 4x3 -f runs spark.pgm")
  })
}

test "a wrong margin exits with 2" with scenarios {
  on_machine(() => {
    write_sketch("spark.pgm", spark)
    margin = each(" 65", " -1", " 1.5", " x", "=", " 18446744073709551617", " 65 -f runs")
    result = run_command("--margin{margin} spark.pgm")
    expect result.exit_code == 2 and result.stdout == "" and result.stderr.contains("margin")
  })
}
