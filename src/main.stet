// sprite-trim [--budget N] [--format text|json|runs] FILE...
import cli
import cores
import io
import system
import ./cover { Budget }
import ./pgm { PgmError }
import ./picture { Picture }
import ./plan { plan }
import ./png
import ./png_chunks { PngError }
import ./report { Tally }
import ./runs { Scan }

// How many pictures are shared among the cores before their results are printed.
const batch_size = 64

// Covers each sprite with a few rectangles, and reports the drawing area saved.
data Options {
  files: Files,            // PNG or binary PGM pictures, or - for standard input
  budget: Budget = 8,      // the most rectangles for one picture
  format: Format = :text,  // json prints a line for each picture, and runs lists each row's runs
}

Options is cli.Cli {
  files as "FILE", budget as "-b --budget N", format as "-f --format"
}

type Files = List<cli.FileOrDash> where it.size > 0
type Format = text | json | runs
type Outcome = done(output: Text, tally: Tally) | failed(message: Text)
type UnknownFormat {}

fn process(file: cli.FileOrDash, options: Options) -> Outcome {
  name = file.text()
  picture = decode(read_file(file)) catch e {
    return :failed(match e {
      io.Error(error) => error.unquoted()
      PgmError(error) => "{name}: {error.message}"
      PngError(error) => "{name}: {error.message}"
      UnknownFormat(_) => "{name}: not a PNG or a binary PGM"
    })
  }

  scan = Scan(picture)
  rectangles = if options.format is :runs { [] } else { plan(scan, options.budget) }
  output = match options.format {
    :text => report.as_text(name, scan, rectangles)
    :json => report.as_json(name, scan, rectangles)
    :runs => report.as_runs(name, scan)
  }

  :done(output, Tally.of(scan, rectangles))
}

fn read_file(file: cli.FileOrDash) -> List<u8> {
  if file.path() is some(path) { io.read(path) } else { io.read_stdin() }
}

fn decode(file: [u8]) -> Picture {
  if png.is_png(file) { return png.decode(file) }
  if pgm.is_pgm(file) { return pgm.decode(file) }
  fail UnknownFormat {}
}

// Returns the exit code, which is 1 if any picture couldn't be read.
fn run(options: Options) -> u8 {
  var total = Tally {}, pictures = 0, exit_code: u8 = 0
  for batch in options.files.chunks(batch_size) {
    for outcome in cores.map(batch, file => process(file, options)) {
      match outcome {
        :done(output, tally) => {
          io.write_stdout(output)
          total.add(tally)
          pictures += 1
        }
        :failed(message) => exit_code = io.report(1, "sprite-trim: {system.unquoted_line(message)}")
      }
    }
  }

  if options.format is :text and pictures > 1 {
    io.write_stdout("{pictures} pictures: {total.summary()}\n")
  }

  exit_code
}

fn main() -> u8 {
  options = cli.read<Options>("sprite-trim") catch e { return cli.report(e) }
  if options.files.count(file => file.path() is none) > 1 {
    return cli.report(cli.invalid("sprite-trim", "standard input can only be read once"))
  }

  run(options) catch e { io.report(3, "sprite-trim: the output is incomplete: {e}") }
}
