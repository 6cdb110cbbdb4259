// sprite-trim [--budget N] [--format text|json|runs] FILE...
import backoff
import cli
import cores
import io
import system
import tasks
import ./cover { Budget }
import ./load { Loader, UnknownFormat }
import ./pgm { PgmError }
import ./plan { plan }
import ./png_chunks { PngError }
import ./report { Tally }
import ./runs { Scan }
import ./towers { out_of_ids }

// The most pictures that a core takes at once. They share its buffers, and are printed together.
const largest_batch = 64

// How often a picture is tried while others hold the memory. The waits add up to about a minute.
const most_tries = 12

// Output is gathered until there's this much, or until its batch ends.
const write_size = 64 * 1024

// Covers each sprite with a few rectangles, and reports the drawing area saved.
data Options {
  files: Files,            // PNG or binary PGM pictures, or - for standard input
  budget: Budget = 8,      // the most rectangles for one picture
  format: Format = :text,  // json prints a line for each picture, and runs lists each row's runs
}

Options is cli.Cli {
  files as "FILE", budget as "-b --budget N", format as "-f --format"
}

type Files = List<cli.FileOrDash> where it.size > 0
type Format = text | json | runs
type Outcome = done(output: Text, tally: Tally) | failed(message: Text)

fn process(edit loader: Loader, file: cli.FileOrDash, options: Options) -> Outcome {
  claim never panics except [out_of_ids, "deep recursion"]

  // What's printed is the picture that was just loaded, within the budget that was asked for.
  claim before report.as_text(_, shown, drawn) {
    last load returned loaded and shown == loaded and drawn.size <= options.budget
  }

  claim before report.as_json(_, shown, drawn) {
    last load returned loaded and shown == loaded and drawn.size <= options.budget
  }

  claim before report.as_runs(_, shown) { last load returned loaded and shown == loaded }

  name = file.text()
  scan = load(edit loader, file) catch e {
    return :failed(match e {
      io.Error(error) => error.unquoted()
      PgmError(error) => "{name}: {error.message}"
      PngError(error) => "{name}: {error.message}"
      UnknownFormat(_) => "{name}: not a PNG or a binary PGM"
    })
  }

  rectangles = if options.format is :runs { [] } else { plan(scan, options.budget) }
  output = match options.format {
    :text => report.as_text(name, scan, rectangles)
    :json => report.as_json(name, scan, rectangles)
    :runs => report.as_runs(name, scan)
  }

  :done(output, Tally.of(scan, rectangles))
}

fn load(edit loader: Loader, file: cli.FileOrDash) -> Scan {
  if file.path() is some(path) { loader.load_file(path) } else { loader.load_pipe(io.stdin()) }
}

// What has been printed so far. The exit code is 1 if any picture couldn't be read.
type Progress { total: Tally = Tally {}, pictures: Int = 0, exit_code: u8 = 0 }

fn Progress.print(edit self, outcomes: [Outcome]) {
  var unwritten = ""
  for outcome in outcomes {
    match outcome {
      :done(output, tally) => {
        unwritten.add(output)
        @total.add(tally)
        @pictures += 1
      }
      :failed(message) => {
        write(edit unwritten)
        @exit_code = io.report(1, "sprite-trim: {system.unquoted_line(message)}")
      }
    }

    if unwritten.size >= write_size { write(edit unwritten) }
  }

  write(edit unwritten)
}

fn write(edit text: Text) {
  if not text.is_empty() { io.write_stdout(text) }
  text.clear()
}

// Running out of memory or stack stops just this call, and not the whole command.
fn process_isolated(files: [cli.FileOrDash], options: Options) -> List<Outcome> {
  tasks.isolated(() => {
    var loader = Loader(), outcomes = List<Outcome>()
    for file in files { outcomes.push(process(edit loader, file, options)) }

    outcomes
  })
}

fn process_batch(files: [cli.FileOrDash], options: Options) -> List<Outcome> {
  if files.size == 1 or not files.all(can_read_again) { return process_each(files, options) }

  // A stop loses the whole batch, though only one of its pictures may be at fault.
  process_isolated(files, options) catch _ { process_each(files, options) }
}

fn process_each(files: [cli.FileOrDash], options: Options) -> List<Outcome> {
  files.map(file => process_alone(file, options))
}

fn process_alone(file: cli.FileOrDash, options: Options) -> Outcome {
  var tries = backoff.Backoff.new(max_attempts: most_tries)
  loop {
    return process_isolated([file], options).remove(0) catch stop {
      // It may fit once another picture has given its memory back.
      if stop.out_of_shared_memory and can_read_again(file) and tries.wait() { continue }
      if stop.reason is not :memory { return :failed("{file.text()}: {stop}") }
      :failed("{file.text()}: there isn't enough memory for this picture")
    }
  }
}

// What has been read from a pipe is gone.
fn can_read_again(file: cli.FileOrDash) -> Bool {
  path = file.path() else return false
  (io.stat(path) catch _ { return false })?.kind == :file
}

// Returns the exit code.
fn run(options: Options) -> u8 {
  // A short list is dealt out a picture at a time, so that every core gets some. So are runs,
  // since a batch of those could fill the memory while it waits to be printed.
  batch_size = if options.format is :runs {
    1
  } else {
    (options.files.size / 64).clamp(1, largest_batch)
  }

  progress = cores.fold(
    options.files.chunks(batch_size).list(),
    :in_order,
    Progress {},
    batch => process_batch(batch, options),
    (edit so_far, take outcomes) => so_far.print(outcomes),
  )

  if options.format is :text and progress.pictures > 1 {
    io.write_stdout("{progress.pictures} pictures: {progress.total.summary()}\n")
  }

  progress.exit_code
}

fn main() -> u8 {
  options = cli.read<Options>("sprite-trim") catch e { return cli.report(e) }
  if options.files.count(file => file.path() is none) > 1 {
    return cli.report(cli.invalid("sprite-trim", "standard input can only be read once"))
  }

  run(options) catch e { io.report(3, "sprite-trim: the output is incomplete: {e}") }
}
