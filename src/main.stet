// sprite-trim FILE
import cli
import io
import system
import ./pgm
import ./runs { Scan }

// Lists the clear, translucent and solid runs of a sprite.
data Options { file: cli.File }

Options is cli.Cli { file as "FILE" }

fn main() -> u8 {
  options = cli.read<Options>("sprite-trim") catch e { return cli.report(e) }
  file = io.read(options.file.path()) catch e { return io.report(1, "sprite-trim: {e}") }
  picture = pgm.decode(file) catch e {
    return io.report(1, "sprite-trim: {options.file}: {system.unquoted_line(e.message)}")
  }

  scan = Scan(picture)
  for y in 0..scan.picture.height {
    described = scan.row(y).map(run => "{run.right - run.left} {run.opacity.name}")
    Console.print("row {y}: {described.join(", ")}")
  }

  0
}
