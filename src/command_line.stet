// sprite-trim [--budget N] [--margin N] [--format text|json|runs] [--grid WxH | --atlas] FILE...
import cli
import ./cover { Budget }
import ./grid { Grid }
import ./margin { Margin }

pub type Files = List<cli.FileOrDash> where it.size > 0
pub type Format = text | json | runs

// Covers each sprite with a few rectangles, and reports the drawing area saved.
pub data Options {
  files: Files,            // PNG or binary PGM pictures, or - for standard input
  budget: Budget = 8,      // the most rectangles for one picture or frame
  margin: Margin = 0,      // also draw the pixels within N of a visible one, for texture filtering
  format: Format = :text,  // json prints a line for each picture, and runs lists each row's runs
  grid: Grid?,             // cut each picture into frames of this size
  atlas: Bool,             // each FILE is a JSON description of a picture's frames
} where grid is none or not atlas, "--grid and --atlas can't be used together"

Options is cli.Cli {
  files as "FILE",
  budget as "-b --budget N",
  margin as "--margin N",
  format as "-f --format",
  grid as "--grid WxH"
}

pub fn Options.has_sheets(self) -> Bool { @grid is not none or @atlas }

pub fn read_options() -> Options {
  options = cli.read<Options>("sprite-trim")
  if options.files.count(file => file.path() is none) > 1 {
    fail cli.invalid("sprite-trim", "standard input can only be read once")
  }

  options
}
