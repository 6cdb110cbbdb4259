// sprite-trim [--budget N] [--format text|json|runs] FILE...
import cli
import cores
import io
import system
import ./cover { Budget }
import ./load { Loader, UnknownFormat }
import ./pgm { PgmError }
import ./plan { plan }
import ./png_chunks { PngError }
import ./report { Tally }
import ./runs { Scan }
import ./towers { out_of_ids }

// The most pictures that a core takes at once. They share its buffers, and are printed together.
const largest_batch = 64

// Output is gathered until there's this much, or until its batch ends.
const write_size = 64 * 1024

// Covers each sprite with a few rectangles, and reports the drawing area saved.
data Options {
  files: Files,            // PNG or binary PGM pictures, or - for standard input
  budget: Budget = 8,      // the most rectangles for one picture
  format: Format = :text,  // json prints a line for each picture, and runs lists each row's runs
}

Options is cli.Cli {
  files as "FILE", budget as "-b --budget N", format as "-f --format"
}

type Files = List<cli.FileOrDash> where it.size > 0
type Format = text | json | runs
type Outcome = done(output: Text, tally: Tally) | failed(message: Text)

fn process(edit loader: Loader, file: cli.FileOrDash, options: Options) -> Outcome {
  // A crash here would stop the other pictures.
  claim never panics except [out_of_ids, "deep recursion"]

  // What's printed is the picture that was just loaded, within the budget that was asked for.
  claim before report.as_text(_, shown, drawn) {
    last load returned loaded and shown == loaded and drawn.size <= options.budget
  }

  claim before report.as_json(_, shown, drawn) {
    last load returned loaded and shown == loaded and drawn.size <= options.budget
  }

  name = file.text()
  scan = load(edit loader, file) catch e {
    return :failed(match e {
      io.Error(error) => error.unquoted()
      PgmError(error) => "{name}: {error.message}"
      PngError(error) => "{name}: {error.message}"
      UnknownFormat(_) => "{name}: not a PNG or a binary PGM"
    })
  }

  rectangles = if options.format is :runs { [] } else { plan(scan, options.budget) }
  output = match options.format {
    :text => report.as_text(name, scan, rectangles)
    :json => report.as_json(name, scan, rectangles)
    :runs => report.as_runs(name, scan)
  }

  :done(output, Tally.of(scan, rectangles))
}

fn load(edit loader: Loader, file: cli.FileOrDash) -> Scan {
  if file.path() is some(path) {
    loader.load_file(path)
  } else {
    loader.load_bytes(io.read_stdin())
  }
}

// What has been printed so far. The exit code is 1 if any picture couldn't be read.
type Progress { total: Tally = Tally {}, pictures: Int = 0, exit_code: u8 = 0 }

fn Progress.print(edit self, outcomes: [Outcome]) {
  var unwritten = ""
  for outcome in outcomes {
    match outcome {
      :done(output, tally) => {
        unwritten.add(output)
        @total.add(tally)
        @pictures += 1
      }
      :failed(message) => {
        write(edit unwritten)
        @exit_code = io.report(1, "sprite-trim: {system.unquoted_line(message)}")
      }
    }

    if unwritten.size >= write_size { write(edit unwritten) }
  }

  write(edit unwritten)
}

fn write(edit text: Text) {
  if not text.is_empty() { io.write_stdout(text) }
  text.clear()
}

fn process_batch(files: [cli.FileOrDash], options: Options) -> List<Outcome> {
  var loader = Loader(), outcomes = List<Outcome>()
  for file in files { outcomes.push(process(edit loader, file, options)) }

  outcomes
}

// Returns the exit code.
fn run(options: Options) -> u8 {
  // A short list is dealt out a picture at a time, so that every core gets some.
  batch_size = (options.files.size / 64).clamp(1, largest_batch)
  progress = cores.fold(
    options.files.chunks(batch_size).list(),
    :in_order,
    Progress {},
    batch => process_batch(batch, options),
    (edit so_far, take outcomes) => so_far.print(outcomes),
  )

  if options.format is :text and progress.pictures > 1 {
    io.write_stdout("{progress.pictures} pictures: {progress.total.summary()}\n")
  }

  progress.exit_code
}

fn main() -> u8 {
  options = cli.read<Options>("sprite-trim") catch e { return cli.report(e) }
  if options.files.count(file => file.path() is none) > 1 {
    return cli.report(cli.invalid("sprite-trim", "standard input can only be read once"))
  }

  run(options) catch e { io.report(3, "sprite-trim: the output is incomplete: {e}") }
}
