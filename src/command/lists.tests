// Lists of files, which are printed in order even if some are refused.
import server/scenarios { CommandResult, run_command, write_file }
import ./machine { cut_pgm, flag, flag_text, on_machine, write_sketch }

test "a picture that can't be read doesn't stop the others" with scenarios {
  on_machine(() => {
    write_sketch("flag.pgm", flag)
    write_file("cut.pgm", cut_pgm)
    expect run_command("cut.pgm flag.pgm gone.pgm") == CommandResult {
      exit_code: 1,
      stdout: flag_text,
      stderr: """
        sprite-trim: cut.pgm: the PGM ends before its last pixel
        sprite-trim: gone.pgm: no such file or folder

        """,
    }
  })
}

test "the total leaves out the pictures that were refused" with scenarios {
  on_machine(() => {
    write_sketch("ring.pgm", ["++++", "+..+", "+..+", "++++"])
    write_file("cut.pgm", cut_pgm)
    write_file("photo.png", "GIF89a")
    write_sketch("dot.pgm", [".+"])
    expect run_command("-b 4 ring.pgm cut.pgm photo.png dot.pgm") == CommandResult {
      exit_code: 1,
      stdout: """
        ring.pgm: 4x4
          blend 4x1 at 0,0
          blend 1x2 at 0,1
          blend 1x2 at 3,1
          blend 4x1 at 0,3
          saves 4 of 16 pixels (25.0%), draws 0 solid and 12 blended
        dot.pgm: 2x1
          blend 1x1 at 1,0
          saves 1 of 2 pixels (50.0%), draws 0 solid and 1 blended
        2 pictures: saves 5 of 18 pixels (27.7%), draws 0 solid and 13 blended

        """,
      stderr: """
        sprite-trim: cut.pgm: the PGM ends before its last pixel
        sprite-trim: photo.png: not a PNG or a binary PGM

        """,
    }
  })
}

test "pictures are printed in the order given, over several batches" with scenarios {
  on_machine(() => {
    names = List.filled_by(131, i => "{i}.pgm")
    for name in names { write_sketch(name, ["#"]) }

    lines = run_command("-f runs {names.join(" ")}").stdout.lines().map(line => "{line}")
    expect lines == names.flat_map(name => ["{name}: 1x1", "  row 0: 1 solid"])

    // Runs aren't batched, so this needs another format too.
    printed = run_command("-f json {names.join(" ")}").stdout
    expect printed.lines().map(line => "{line.split('"').get(3) else ""}") == names
  })
}

test "failures among many pictures are reported in order, and the rest are counted" with scenarios {
  on_machine(() => {
    write_sketch("flag.pgm", flag)
    names = List.filled_by(130, i => if i % 7 == 3 { "gone{i}" } else { "flag.pgm" })
    result = run_command(names.join(" "))
    missing = names.filter(name => name != "flag.pgm")
    expect result.exit_code == 1
    expect result.stderr
      == missing.map(name => "sprite-trim: {name}: no such file or folder\n").join("")
    expect result.stdout
      == flag_text.repeat(111)
        + "111 pictures: saves 999 of 1665 pixels (60.0%), draws 333 solid and 333 blended\n"
  })
}
