// These tests run the real main on a simulated machine.
import sim
import server/scenarios { CommandResult, run_command, start_command, write_file }
import ./png_samples { chunk, data_chunk, header, png_of }
import ./samples { pgm_of, uniform }
import ./command/machine { cut_pgm, flag, flag_text, on_machine, write_sketch }

test "prints the rectangles and the area saved, and a total for several pictures" with scenarios {
  on_machine(() => {
    write_sketch("flag.pgm", flag)
    write_sketch("blank.pgm", ["..."])
    expect run_command("flag.pgm") == CommandResult { stdout: flag_text }
    expect run_command("-b 1 flag.pgm blank.pgm").stdout == """
      flag.pgm: 5x3
        blend 4x3 at 1,0
        saves 3 of 15 pixels (20.0%), draws 0 solid and 12 blended
      blank.pgm: 3x1
        saves 3 of 3 pixels (100.0%), draws 0 solid and 0 blended
      2 pictures: saves 6 of 18 pixels (33.3%), draws 0 solid and 12 blended

      """
  })
}

test "prints a line of JSON for each picture" with scenarios {
  on_machine(() => {
    write_sketch("flag.pgm", flag)
    write_sketch("blank.pgm", ["..."])
    expect run_command("--format json flag.pgm blank.pgm").stdout.lines() == [
      `{"file":"flag.pgm","width":5,"height":3,"rectangles":[`
        + `{"x":1,"y":0,"width":1,"height":3,"solid":true},`
        + `{"x":2,"y":0,"width":3,"height":1,"solid":false}],`
        + `"pixels":{"solid":3,"blended":3,"saved":9}}`,
      `{"file":"blank.pgm","width":3,"height":1,"rectangles":[],`
        + `"pixels":{"solid":0,"blended":0,"saved":3}}`,
    ]
  })
}

test "lists the runs of each row" with scenarios {
  on_machine(() => {
    write_sketch("flag.pgm", flag)
    expect run_command("--format runs flag.pgm").stdout == """
      flag.pgm: 5x3
        row 0: 1 clear, 1 solid, 3 translucent
        row 1: 1 clear, 1 solid, 3 clear
        row 2: 1 clear, 1 solid, 3 clear

      """
  })
}

test "reads standard input" with scenarios {
  on_machine(() => {
    expect run_command("-f runs -", input: "P5 2 1 255 ab")
      == CommandResult { stdout: "-: 2x1\n  row 0: 2 translucent\n" }
  })
}

test "a file's format is known by its contents" with scenarios {
  on_machine(() => {
    pixels = data_chunk([0, 9, 0, 9, 255])
    write_file("dot", png_of([header(2, 1, 8, 4), pixels]))
    write_file("empty.png", png_of([header(2, 1, 8, 4)]))
    write_file("photo.png", "GIF89a")
    expect run_command("-f runs dot empty.png photo.png") == CommandResult {
      exit_code: 1,
      stdout: "dot: 2x1\n  row 0: 1 clear, 1 solid\n",
      stderr: """
        sprite-trim: empty.png: the PNG's pixel data is damaged
        sprite-trim: photo.png: not a PNG or a binary PGM

        """,
    }
  })
}

test "a picture that can't be read doesn't stop the others" with scenarios {
  on_machine(() => {
    write_sketch("flag.pgm", flag)
    write_file("cut.pgm", cut_pgm)
    expect run_command("cut.pgm flag.pgm gone.pgm") == CommandResult {
      exit_code: 1,
      stdout: flag_text,
      stderr: """
        sprite-trim: cut.pgm: the PGM ends before its last pixel
        sprite-trim: gone.pgm: no such file or folder

        """,
    }
  })
}

test "pictures are printed in the order given, over several batches" with scenarios {
  on_machine(() => {
    names = List.filled_by(131, i => "{i}.pgm")
    for name in names { write_sketch(name, ["#"]) }

    lines = run_command("-f runs {names.join(" ")}").stdout.lines().map(line => "{line}")
    expect lines == names.flat_map(name => ["{name}: 1x1", "  row 0: 1 solid"])

    // Runs aren't batched, so this needs another format too.
    printed = run_command("-f json {names.join(" ")}").stdout
    expect printed.lines().map(line => "{line.split('"').get(3) else ""}") == names
  })
}

test "failures among many pictures are reported in order, and the rest are counted" with scenarios {
  on_machine(() => {
    write_sketch("flag.pgm", flag)
    names = List.filled_by(130, i => if i % 7 == 3 { "gone{i}" } else { "flag.pgm" })
    result = run_command(names.join(" "))
    missing = names.filter(name => name != "flag.pgm")
    expect result.exit_code == 1
    expect result.stderr
      == missing.map(name => "sprite-trim: {name}: no such file or folder\n").join("")
    expect result.stdout
      == flag_text.repeat(111)
        + "111 pictures: saves 999 of 1665 pixels (60.0%), draws 333 solid and 333 blended\n"
  })
}

test "a file of several pieces is read to its end, and so is standard input" with scenarios {
  on_machine(() => {
    file = "P5 500 300 255\n" + "\0".repeat(500 * 300 - 1) + "a"
    write_file("large.pgm", file)
    result = run_command(each("large.pgm", "-"), input: file)
    expect result.stdout.lines()[1] == "  blend 1x1 at 499,299"
  })
}

test "an RGBA file that's streamed is still refused in the plain decoder's words" with scenarios {
  on_machine(() => {
    pixels = data_chunk([0, 9, 9, 9, 255])
    file = png_of([header(1, 1, 8, 6), pixels])
    write_file("good", file)
    write_file("short", file[..file.size - 1])
    write_file("moving", png_of([header(1, 1, 8, 6), pixels, chunk("acTL", [])]))
    expect run_command("-f runs short good moving") == CommandResult {
      exit_code: 1,
      stdout: "good: 1x1\n  row 0: 1 solid\n",
      stderr: """
        sprite-trim: short: the PNG is cut short
        sprite-trim: moving: animated PNGs aren't supported

        """,
    }
  })
}

// A file of three pieces, whose pixels all have one opacity. A long remark spreads out a PNG's.
fn even_file(is_png: Bool, alpha: u8) -> List<u8> {
  if not is_png { return pgm_of(uniform(500, 600, alpha)) }

  pixels = data_chunk([0, 9, 9, 9, alpha])
  png_of([header(1, 1, 8, 6), chunk("tEXt", List.filled(300_000, u8('a'))), pixels])
}

type Rewrite = same_size | cut_short | made_longer

test "a file that's saved while it's read is taken as it was, or as it is" with scenarios {
  on_machine(() => {
    (is_png, rewrite) = (each(false, true), each(Rewrite.all))
    before = even_file(is_png, 128)
    after = match rewrite {
      :same_size => even_file(is_png, 255)
      :cut_short => copy before[..200_000]
      :made_longer => concat([even_file(is_png, 255), "more"])
    }

    write_file("sprite", after)
    as_it_is = run_command("sprite")
    write_file("sprite", before)
    as_it_was = run_command("sprite")
    expect as_it_was.exit_code == 0 and as_it_was != as_it_is

    // The save comes before each of the command's file operations in turn.
    var results = List<CommandResult>()
    loop {
      write_file("sprite", before)
      (result, save) = sim.pause_at_file_operation(
        results.size + 1,
        1m,
        () => run_command("sprite"),
        _ => write_file("sprite", after),
      )

      results.push(result)
      if save is none { break }
    }

    // Until the file has been opened, read in three pieces and looked at again, a save is noticed.
    noticed = results.count(result => result == as_it_is)
    expect noticed >= 6 and results[noticed..].all(result => result == as_it_was)
  })
}

test "lost output exits with 3" with scenarios {
  on_machine(() => {
    write_sketch("flag.pgm", flag)
    process = start_command("flag.pgm")
    process.close_output()
    expect process.wait_for_exit(1m) == 3
  })
}
