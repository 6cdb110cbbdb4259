// How pictures are read, from files and from standard input.
import sim
import server/scenarios { CommandResult, run_command, write_file }
import ../png_samples { chunk, data_chunk, header, png_of }
import ../samples { pgm_of, uniform }
import ./machine { on_machine }

test "reads standard input" with scenarios {
  on_machine(() => {
    expect run_command("-f runs -", input: "P5 2 1 255 ab")
      == CommandResult { stdout: "-: 2x1\n  row 0: 2 translucent\n" }
  })
}

test "a file's format is known by its contents" with scenarios {
  on_machine(() => {
    pixels = data_chunk([0, 9, 0, 9, 255])
    write_file("dot", png_of([header(2, 1, 8, 4), pixels]))
    write_file("empty.png", png_of([header(2, 1, 8, 4)]))
    write_file("photo.png", "GIF89a")
    expect run_command("-f runs dot empty.png photo.png") == CommandResult {
      exit_code: 1,
      stdout: "dot: 2x1\n  row 0: 1 clear, 1 solid\n",
      stderr: """
        sprite-trim: empty.png: the PNG's pixel data is damaged
        sprite-trim: photo.png: not a PNG or a binary PGM

        """,
    }
  })
}

test "a PGM is read under any name, with a comment and pixels that look blank" with scenarios {
  on_machine(() => {
    write_file("mask.png", concat(["P5 # made by hand\n4\t1\n255\n\n ", [0, 1]]))
    expect run_command("-f runs mask.png")
      == CommandResult { stdout: "mask.png: 4x1\n  row 0: 2 translucent, 1 clear, 1 translucent\n" }
  })
}

test "a file of several pieces is read to its end, and so is standard input" with scenarios {
  on_machine(() => {
    file = "P5 500 300 255\n" + "\0".repeat(500 * 300 - 1) + "a"
    write_file("large.pgm", file)
    result = run_command(each("large.pgm", "-"), input: file)
    expect result.stdout.lines()[1] == "  blend 1x1 at 499,299"
  })
}

test "an RGBA file that's streamed is still refused in the plain decoder's words" with scenarios {
  on_machine(() => {
    pixels = data_chunk([0, 9, 9, 9, 255])
    file = png_of([header(1, 1, 8, 6), pixels])
    write_file("good", file)
    write_file("short", file[..file.size - 1])
    write_file("moving", png_of([header(1, 1, 8, 6), pixels, chunk("acTL", [])]))
    expect run_command("-f runs short good moving") == CommandResult {
      exit_code: 1,
      stdout: "good: 1x1\n  row 0: 1 solid\n",
      stderr: """
        sprite-trim: short: the PNG is cut short
        sprite-trim: moving: animated PNGs aren't supported

        """,
    }
  })
}

// A file of three pieces, whose pixels all have one opacity. A long remark spreads out a PNG's.
fn even_file(is_png: Bool, alpha: u8) -> List<u8> {
  if not is_png { return pgm_of(uniform(500, 600, alpha)) }

  pixels = data_chunk([0, 9, 9, 9, alpha])
  png_of([header(1, 1, 8, 6), chunk("tEXt", List.filled(300_000, u8('a'))), pixels])
}

type Rewrite = same_size | cut_short | made_longer

test "a file that's saved while it's read is taken as it was, or as it is" with scenarios {
  on_machine(() => {
    (is_png, rewrite) = (each(false, true), each(Rewrite.all))
    before = even_file(is_png, 128)
    after = match rewrite {
      :same_size => even_file(is_png, 255)
      :cut_short => copy before[..200_000]
      :made_longer => concat([even_file(is_png, 255), "more"])
    }

    write_file("sprite", after)
    as_it_is = run_command("sprite")
    write_file("sprite", before)
    as_it_was = run_command("sprite")
    expect as_it_was.exit_code == 0 and as_it_was != as_it_is

    // The save comes before each of the command's file operations in turn.
    var results = List<CommandResult>()
    loop {
      write_file("sprite", before)
      (result, save) = sim.pause_at_file_operation(
        results.size + 1,
        1m,
        () => run_command("sprite"),
        _ => write_file("sprite", after),
      )

      results.push(result)
      if save is none { break }
    }

    // Until the file has been opened, read in three pieces and looked at again, a save is noticed.
    noticed = results.count(result => result == as_it_is)
    expect noticed >= 6 and results[noticed..].all(result => result == as_it_was)
  })
}
