// sprite-trim [--budget N] [--margin N] [--format text|json|runs] [--grid WxH | --atlas] FILE...
import backoff
import cli
import cores
import io
import json
import system
import tasks
import ./atlas { Atlas, AtlasError }
import ./cover { Budget, Rectangle }
import ./frame { Frame }
import ./grid { Grid }
import ./load { Loader, UnknownFormat }
import ./margin { Margin, draws_margin, has_margin, with_margin }
import ./pgm { PgmError }
import ./plan { plan }
import ./png_chunks { PngError }
import ./report { Tally }
import ./rounds { round_sizes }
import ./runs { Scan }
import ./towers { out_of_ids }

// The most pictures that a core takes at once. They share its buffers, and are printed together.
const largest_batch = 64

// How often a picture is tried while others hold the memory. The waits add up to about a minute.
const most_tries = 12

// Output is gathered until there's this much, or until its batch ends.
const write_size = 64 * 1024

// Covers each sprite with a few rectangles, and reports the drawing area saved.
data Options {
  files: Files,            // PNG or binary PGM pictures, or - for standard input
  budget: Budget = 8,      // the most rectangles for one picture or frame
  margin: Margin = 0,      // also draw the pixels within N of a visible one, for texture filtering
  format: Format = :text,  // json prints a line for each picture, and runs lists each row's runs
  grid: Grid?,             // cut each picture into frames of this size
  atlas: Bool,             // each FILE is a JSON description of a picture's frames
} where grid is none or not atlas, "--grid and --atlas can't be used together"

Options is cli.Cli {
  files as "FILE",
  budget as "-b --budget N",
  margin as "--margin N",
  format as "-f --format",
  grid as "--grid WxH"
}

fn Options.has_sheets(self) -> Bool { @grid is not none or @atlas }

// Whether `shown` and `drawn` are for these pixels, with the margin and budget that were asked for.
spec fn Options.are_met(self, pixels: Scan, shown: Scan, drawn: [Rectangle]) -> Bool {
  has_margin(shown, pixels, @margin)
    and (@margin > 0 or shown == pixels)
    and draws_margin(drawn, pixels, @margin)
    and drawn.size <= @budget
}

type Files = List<cli.FileOrDash> where it.size > 0
type Format = text | json | runs
type Outcome = done(output: Text, tally: Tally) | failed(message: Text)
type Refusal { message: Text }

fn process(edit loader: Loader, file: cli.FileOrDash, options: Options) -> Outcome {
  claim never panics except [out_of_ids, "deep recursion"]

  // What's printed is the picture that was just loaded. Its runs are listed with no margin.
  claim before report.as_text(_, shown, drawn, at) {
    last load returned loaded and at is none and options.are_met(loaded, shown, drawn)
  }

  claim before report.as_json(_, shown, drawn, at) {
    last load returned loaded and at is none and options.are_met(loaded, shown, drawn)
  }

  claim before report.as_runs(_, shown, at) {
    last load returned loaded and shown == loaded and at is none
  }

  scan = load(edit loader, file.text(), file.path()) catch e { return :failed(e.message) }
  trim(file.text(), scan, options)
}

fn process_grid(file: cli.FileOrDash, grid: Grid, options: Options) -> List<Outcome> {
  claim before trim_frames(_, shown, _, _) { last load returned loaded and shown == loaded }

  name = file.text()
  var loader = Loader()
  sheet = load(edit loader, name, file.path())
  frames = grid.frames(sheet) catch e { fail Refusal { message: "{name}: {e.message()}" } }
  trim_frames(name, sheet, frames, options)
}

// The description and its picture are isolated separately, since either may be a pipe.
fn process_atlas(file: cli.FileOrDash, options: Options) -> List<Outcome> {
  name = file.text()
  described = isolate(name, "description", file.path(), () => read_atlas(file))
  image = described.image_from(name)

  // Packers write paths that leave the description's folder, such as ../textures/items.png.
  path = system.any_path(image)
  isolate(image, "picture", path, () => trim_atlas(name, described, path, options)) catch e {
    fail Refusal { message: "{name}: {e.message}" }
  }
}

fn trim_atlas(name: Str, described: Atlas, picture: Path, options: Options) -> List<Outcome> {
  claim before trim_frames(_, shown, frames, _) {
    last load returned loaded and shown == loaded and frames == described.frames
  }

  var loader = Loader()
  sheet = load(edit loader, picture.display(), picture)
  described.check_fit(sheet) catch e { fail Refusal { message: e.message } }
  trim_frames(name, sheet, described.frames, options)
}

fn read_atlas(file: cli.FileOrDash) -> Atlas {
  // The parser takes no more than this, so an endless input needn't fill the memory.
  limit = json.max_size
  atlas.parse(
    if file.path() is some(path) { io.read(path, limit) } else { io.read_stdin(limit) }
  ) catch e {
    message = match e {
      io.Error(error) => error.unquoted()
      AtlasError(error) => "{file.text()}: {error.message}"
    }

    fail Refusal { message }
  }
}

// The frames share the cores, unless other files are using those.
fn trim_frames(name: Str, sheet: Scan, frames: [Frame], options: Options) -> List<Outcome> {
  proved require every frame in frames { frame.fits(sheet) }

  cores.map(frames, frame => trim_frame(name, sheet, frame, options))
}

fn trim_frame(name: Str, sheet: Scan, frame: Frame, options: Options) -> Outcome {
  require frame.fits(sheet)
  claim never panics except [out_of_ids, "deep recursion"]

  // What's printed is this frame's pixels at this frame's place. Its runs are listed with no
  // margin.
  claim before report.as_text(_, shown, drawn, at) {
    last Frame.cut_from returned cut
      and frame.is_shown_by(cut, sheet)
      and at == frame
      and options.are_met(cut, shown, drawn)
  }

  claim before report.as_json(_, shown, drawn, at) {
    last Frame.cut_from returned cut
      and frame.is_shown_by(cut, sheet)
      and at == frame
      and options.are_met(cut, shown, drawn)
  }

  claim before report.as_runs(_, shown, at) { at == frame and frame.is_shown_by(shown, sheet) }

  trim(name, frame.cut_from(sheet), options, frame)
}

// A frame gets its margin once it's cut out, so none comes from its neighbors or goes to them.
fn trim(name: Str, take pixels: Scan, options: Options, frame: Frame? = none) -> Outcome {
  proved require report.is_sized_for(pixels, frame)

  scan = if options.format is :runs { pixels } else { with_margin(pixels, options.margin) }
  rectangles = if options.format is :runs { [] } else { plan(scan, options.budget) }
  output = match options.format {
    :text => report.as_text(name, scan, rectangles, frame)
    :json => report.as_json(name, scan, rectangles, frame)
    :runs => report.as_runs(name, scan, frame)
  }

  :done(output, Tally.of(scan, rectangles))
}

// Reads standard input if there's no path.
fn load(edit loader: Loader, name: Str, path: Path?) -> Scan {
  (if path is some(file) { loader.load_file(file) } else { loader.load_pipe(io.stdin()) }) catch e {
    message = match e {
      io.Error(error) => error.unquoted()
      PgmError(error) => "{name}: {error.message}"
      PngError(error) => "{name}: {error.message}"
      UnknownFormat(_) => "{name}: not a PNG or a binary PGM"
    }

    fail Refusal { message }
  }
}

// What has been printed so far. The exit code is 1 if any picture couldn't be read.
type Progress { total: Tally = Tally {}, sprites: Int = 0, exit_code: u8 = 0 }

fn Progress.print(edit self, outcomes: [Outcome]) {
  var unwritten = ""
  for outcome in outcomes {
    match outcome {
      :done(output, tally) => {
        unwritten.add(output)
        @total.add(tally)
        @sprites += 1
      }
      :failed(message) => {
        write(edit unwritten)
        @exit_code = io.report(1, "sprite-trim: {system.unquoted_line(message)}")
      }
    }

    if unwritten.size >= write_size { write(edit unwritten) }
  }

  write(edit unwritten)
}

fn write(edit text: Text) {
  if not text.is_empty() { io.write_stdout(text) }
  text.clear()
}

fn process_batch(files: [cli.FileOrDash], options: Options) -> List<Outcome> {
  if files.size == 1 or not files.all(file => can_read_again(file.path())) {
    return process_each(files, options)
  }

  // A stop loses the whole batch, though only one of its pictures may be at fault.
  tasks.isolated(() => process_together(files, options)) catch _ { process_each(files, options) }
}

fn process_together(files: [cli.FileOrDash], options: Options) -> List<Outcome> {
  var loader = Loader(), outcomes = List<Outcome>()
  for file in files { outcomes.push(process(edit loader, file, options)) }

  outcomes
}

fn process_each(files: [cli.FileOrDash], options: Options) -> List<Outcome> {
  files.flat_map(file => process_alone(file, options) catch e { [:failed(e.message)] })
}

// All of a sheet's frames are finished before any is printed, so a refusal leaves them all out.
fn process_alone(file: cli.FileOrDash, options: Options) -> List<Outcome> {
  if options.atlas { return process_atlas(file, options) }
  isolate(file.text(), "picture", file.path(), () => match options.grid {
    some(grid) => process_grid(file, grid, options)
    none => process_together([file], options)
  })
}

// Running out of memory or stack stops just this work on a file, and not the whole command.
fn isolate<T: Copy + Owned>(
  name: Str,
  noun: Str,
  path: Path?,
  work: concurrent fn() -> T fails Refusal,
) -> T {
  var tries = backoff.Backoff.new(max_attempts: most_tries)
  loop {
    return tasks.isolated(() => work()) catch tasks.StopReport(stop) {
      // It may fit once another picture has given its memory back.
      if stop.out_of_shared_memory and can_read_again(path) and tries.wait() { continue }
      if stop.reason is not :memory { fail Refusal { message: "{name}: {stop}" } }
      fail Refusal { message: "{name}: there isn't enough memory for this {noun}" }
    }
  }
}

// What has been read from a pipe is gone.
fn can_read_again(path: Path?) -> Bool {
  (io.stat(path else return false) catch _ { return false })?.kind == :file
}

// Returns how many files each round has. A sheet's work is guessed from the size of its file.
fn rounds(options: Options) -> List<Size> {
  if not options.has_sheets() { return [options.files.size] }
  round_sizes(cores.map(options.files, file => guess_size(file.path())), 2 * cores.count())
}

// A pipe could hold anything. A file that can't be found is reported in its turn.
fn guess_size(path: Path?) -> Size {
  stat = (io.stat(path else return Size.largest()) catch _ { return 0 }) else return 0
  if stat.kind is :file { stat.size } else { Size.largest() }
}

// Returns the exit code.
fn run(options: Options) -> u8 {
  // A short list is dealt out a picture at a time, so that every core gets some. So are runs and
  // sheets, since a batch of those could fill the memory while it waits to be printed.
  batch_size = if options.format is :runs or options.has_sheets() {
    1
  } else {
    (options.files.size / 64).clamp(1, largest_batch)
  }

  var progress = Progress {}, start = 0
  for size in rounds(options) {
    progress = cores.fold(
      options.files[start..start + size].chunks(batch_size).list(),
      :in_order,
      progress,
      batch => process_batch(batch, options),
      (edit so_far, take outcomes) => so_far.print(outcomes),
    )
    start += size
  }

  if options.format is :text and progress.sprites > 1 {
    noun = if options.has_sheets() { "frames" } else { "pictures" }
    io.write_stdout("{progress.sprites} {noun}: {progress.total.summary()}\n")
  }

  progress.exit_code
}

fn main() -> u8 {
  options = cli.read<Options>("sprite-trim") catch e { return cli.report(e) }
  if options.files.count(file => file.path() is none) > 1 {
    return cli.report(cli.invalid("sprite-trim", "standard input can only be read once"))
  }

  run(options) catch e { io.report(3, "sprite-trim: the output is incomplete: {e}") }
}
