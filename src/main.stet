// sprite-trim covers each sprite with a few rectangles, and reports the drawing area saved.
import cli
import io
import ./command_line { Options, read_options }
import ./output { print_total }
import ./retry
import ./rounds { Schedule }
import ./trimming { trim_batch }

// Returns the exit code.
fn run(options: Options) -> u8 {
  totals = retry.print_all(Schedule(options), (start, end, sharing) => {
    trim_batch(options.files[start..end], options, sharing)
  })

  if options.format is :text {
    print_total(totals, if options.has_sheets() { "frames" } else { "pictures" })
  }

  if totals.refusals > 0 { 1 } else { 0 }
}

pub fn main() -> u8 {
  options = read_options() catch e { return cli.report(e) }
  run(options) catch e { io.report(3, "sprite-trim: the output is incomplete: {e}") }
}
