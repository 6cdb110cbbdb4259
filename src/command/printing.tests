// What's printed for a picture, in each format.
import server/scenarios { CommandResult, run_command, start_command }
import ./machine { flag, flag_text, on_machine, write_sketch }

test "prints the rectangles and the area saved, and a total for several pictures" with scenarios {
  on_machine(() => {
    write_sketch("flag.pgm", flag)
    write_sketch("blank.pgm", ["..."])
    expect run_command("flag.pgm") == CommandResult { stdout: flag_text }
    expect run_command("-b 1 flag.pgm blank.pgm").stdout == """
      flag.pgm: 5x3
        blend 4x3 at 1,0
        saves 3 of 15 pixels (20.0%), draws 0 solid and 12 blended
      blank.pgm: 3x1
        saves 3 of 3 pixels (100.0%), draws 0 solid and 0 blended
      2 pictures: saves 6 of 18 pixels (33.3%), draws 0 solid and 12 blended

      """
  })
}

test "prints a line of JSON for each picture" with scenarios {
  on_machine(() => {
    write_sketch("flag.pgm", flag)
    write_sketch("blank.pgm", ["..."])
    expect run_command("--format json flag.pgm blank.pgm").stdout.lines() == [
      `{"file":"flag.pgm","width":5,"height":3,"rectangles":[`
        + `{"x":1,"y":0,"width":1,"height":3,"solid":true},`
        + `{"x":2,"y":0,"width":3,"height":1,"solid":false}],`
        + `"pixels":{"solid":3,"blended":3,"saved":9}}`,
      `{"file":"blank.pgm","width":3,"height":1,"rectangles":[],`
        + `"pixels":{"solid":0,"blended":0,"saved":3}}`,
    ]
  })
}

test "the budget is 8 unless one is given, and the narrowest gap is drawn" with scenarios {
  on_machine(() => {
    write_sketch("sparks.pgm", ["+.+..+...+....+.....+......+.......+........+"])
    stdout = """
      sparks.pgm: 45x1
        blend 3x1 at 0,0
        blend 1x1 at 5,0
        blend 1x1 at 9,0
        blend 1x1 at 14,0
        blend 1x1 at 20,0
        blend 1x1 at 27,0
        blend 1x1 at 35,0
        blend 1x1 at 44,0
        saves 35 of 45 pixels (77.7%), draws 0 solid and 10 blended

      """
    expect run_command("sparks.pgm") == CommandResult { stdout }
  })
}

test "of cuts that save the same, the middle one is made" with scenarios {
  on_machine(() => {
    write_sketch("fence.pgm", ["+.+.+.+"])
    stdout = `{"file":"fence.pgm","width":7,"height":1,"rectangles":[`
      + `{"x":0,"y":0,"width":3,"height":1,"solid":false},`
      + `{"x":4,"y":0,"width":3,"height":1,"solid":false}],`
      + `"pixels":{"solid":0,"blended":6,"saved":1}}`
      + "\n"
    expect run_command("-b 2 -f json fence.pgm") == CommandResult { stdout }
  })
}

test "lists the runs of each row" with scenarios {
  on_machine(() => {
    write_sketch("flag.pgm", flag)
    expect run_command("--format runs flag.pgm").stdout == """
      flag.pgm: 5x3
        row 0: 1 clear, 1 solid, 3 translucent
        row 1: 1 clear, 1 solid, 3 clear
        row 2: 1 clear, 1 solid, 3 clear

      """
  })
}

test "lost output exits with 3" with scenarios {
  on_machine(() => {
    write_sketch("flag.pgm", flag)
    process = start_command("flag.pgm")
    process.close_output()
    expect process.wait_for_exit(1m) == 3
  })
}
