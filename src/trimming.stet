// Reads and trims files, and returns what there is to print. Each step fails with a `Refusal`, and
// only `trim_batch` turns that into an outcome. The calls go from the top of this file down:
//
//     trim_batch > trim_file > trim_picture > trim_sprite
//                            > trim_grid > trim_frames
//                            > trim_atlas > trim_atlas_picture > trim_frames
//     trim_frames > trim_group > trim_frame > trim_sprite
import cli
import cores
import io
import json
import system
import ./atlas { Atlas, AtlasError }
import ./command_line { Options }
import ./cover { Rectangle }
import ./frame { Frame, in_groups }
import ./grid { Grid }
import ./load { Loader, UnknownFormat }
import ./margin { draws_margin, has_margin, with_margin }
import ./output { Outcome, Output, Refusal }
import ./pgm { PgmError }
import ./plan { plan }
import ./png_chunks { PngError }
import ./report
import ./retry
import ./rounds { Sharing }
import ./scans { Scan }
import ./tallies { Tally }
import ./towers { out_of_ids }

pub fn trim_batch(files: [cli.FileOrDash], options: Options, sharing: Sharing) -> List<Outcome> {
  require files.size == 1 or sharing is :files

  // A pipe gets its answer at its only try, and so does a file that shares nothing.
  claim if sharing is :pipes | :nothing { succeeds }

  if files is [file] {
    return trim_file(file, options, sharing) catch Refusal(e) { [retry.confirm(e, sharing)] }
  }

  // Only pictures come several at a time, and they share a loader's buffers.
  retry.isolate_batch(() => {
    var loader = Loader()
    files.map(file => trim_picture(edit loader, file, options) catch e {
      retry.confirm(e, sharing)
    })
  })
}

// All of a sheet's frames are finished before any is printed, so a refusal leaves them all out.
fn trim_file(file: cli.FileOrDash, options: Options, sharing: Sharing) -> List<Outcome> {
  if options.atlas { return trim_atlas(file, options, sharing) }
  retry.isolate(file.text(), "picture", sharing, () => match options.grid {
    some(grid) => trim_grid(file, grid, options, sharing)
    none => {
      var loader = Loader()
      [trim_picture(edit loader, file, options)].list()
    }
  })
}

// Whether `shown` and `drawn` are for these pixels, with the margin and budget that were asked for.
spec fn meets(options: Options, pixels: Scan, shown: Scan, drawn: [Rectangle]) -> Bool {
  has_margin(shown, pixels, options.margin)
    and (options.margin > 0 or shown == pixels)
    and draws_margin(drawn, pixels, options.margin)
    and drawn.size <= options.budget
}

fn trim_picture(edit loader: Loader, file: cli.FileOrDash, options: Options) -> Outcome {
  claim never panics except [out_of_ids, "deep recursion"]

  // What's printed is the picture that was just loaded. Its runs are listed with no margin.
  claim before report.as_text(_, shown, drawn, at) {
    last load returned loaded and at is none and meets(options, loaded, shown, drawn)
  }

  claim before report.as_json(_, shown, drawn, at) {
    last load returned loaded and at is none and meets(options, loaded, shown, drawn)
  }

  claim before report.add_runs(_, _, shown, at) {
    last load returned loaded and shown == loaded and at is none
  }

  scan = load(edit loader, file.text(), file.path())
  var output = Output()
  tally = trim_sprite(edit output, file.text(), scan, options)
  :trimmed(output, tally, 1)
}

fn trim_grid(
  file: cli.FileOrDash,
  grid: Grid,
  options: Options,
  sharing: Sharing,
) -> List<Outcome> {
  claim if sharing is not :files { succeeds or fails Refusal(_) }
  claim before trim_frames(_, shown, _, _, _) { last load returned loaded and shown == loaded }

  name = file.text()
  var loader = Loader()
  sheet = load(edit loader, name, file.path())
  frames = grid.frames(sheet) catch e { fail Refusal { message: "{name}: {e.message()}" } }
  trim_frames(name, sheet, frames, options, sharing)
}

// The description and its picture are isolated separately, since either may be a pipe.
fn trim_atlas(file: cli.FileOrDash, options: Options, sharing: Sharing) -> List<Outcome> {
  name = file.text()
  described = retry.isolate(name, "description", sharing, () => read_atlas(file))
  image = described.image_from(name)

  // Packers write paths that leave the description's folder, such as ../textures/items.png.
  path = system.any_path(image)
  retry.isolate_picture_at(image, path, sharing, () => {
    trim_atlas_picture(name, described, path, options, sharing)
  }) catch Refusal(e) {
    fail Refusal { message: "{name}: {e.message}" }
  }
}

fn trim_atlas_picture(
  name: Str,
  described: Atlas,
  picture: Path,
  options: Options,
  sharing: Sharing,
) -> List<Outcome> {
  claim if sharing is not :files { succeeds or fails Refusal(_) }
  claim before trim_frames(_, shown, frames, _, _) {
    last load returned loaded and shown == loaded and frames == described.frames
  }

  // No frame is cut from a picture of any size but the one that its description states.
  claim before trim_frames(_, shown, _, _, _) {
    if described.size is some((width, height)) { shown.width == width and shown.height == height }
  }

  var loader = Loader()
  sheet = load(edit loader, picture.display(), picture)
  described.check_fit(sheet) catch e { fail Refusal { message: e.message } }
  trim_frames(name, sheet, described.frames, options, sharing)
}

fn read_atlas(file: cli.FileOrDash) -> Atlas {
  // The parser takes no more than this, so an endless input needn't fill the memory.
  limit = json.max_size
  atlas.parse(
    if file.path() is some(path) { io.read(path, limit) } else { io.read_stdin(limit) }
  ) catch e {
    message = match e {
      io.Error(error) => error.unquoted()
      AtlasError(error) => "{file.text()}: {error.message}"
    }

    fail Refusal { message }
  }
}

fn trim_frames(
  name: Str,
  sheet: Scan,
  frames: [Frame],
  options: Options,
  sharing: Sharing,
) -> List<Outcome> {
  proved require every frame in frames { frame.fits(sheet) }

  // A sheet only gives way to other files. The claim of `trim_batch` rests on this.
  claim if sharing is not :files { succeeds }

  groups = in_groups(frames)
  if sharing is :frames | :pipes {
    return cores.map(groups, group => trim_group(name, sheet, group, options))
  }

  groups.map(group => {
    retry.give_way(sharing)
    trim_group(name, sheet, group, options)
  })
}

fn trim_group(name: Str, sheet: Scan, frames: [Frame], options: Options) -> Outcome {
  var output = Output(), tally = Tally {}
  for frame in frames {
    tally.add(trim_frame(edit output, name, sheet, frame, options))
  }

  // A sheet can have so many groups that even their short pages mustn't be copied.
  output.end_page()
  :trimmed(output, tally, frames.size)
}

fn trim_frame(
  edit output: Output,
  name: Str,
  sheet: Scan,
  frame: Frame,
  options: Options,
) -> Tally {
  require frame.fits(sheet)
  claim never panics except [out_of_ids, "deep recursion"]

  // What's printed is this frame's pixels at this frame's place. Its runs are listed with no
  // margin.
  claim before report.as_text(_, shown, drawn, at) {
    last Frame.cut_from returned cut
      and frame.is_shown_by(cut, sheet)
      and at == frame
      and meets(options, cut, shown, drawn)
  }

  claim before report.as_json(_, shown, drawn, at) {
    last Frame.cut_from returned cut
      and frame.is_shown_by(cut, sheet)
      and at == frame
      and meets(options, cut, shown, drawn)
  }

  claim before report.add_runs(_, _, shown, at) { at == frame and frame.is_shown_by(shown, sheet) }

  trim_sprite(edit output, name, frame.cut_from(sheet), options, frame)
}

// A frame gets its margin once it's cut out, so none comes from its neighbors or goes to them.
fn trim_sprite(
  edit output: Output,
  name: Str,
  take pixels: Scan,
  options: Options,
  frame: Frame? = none,
) -> Tally {
  proved require report.is_sized_for(pixels, frame)

  scan = if options.format is :runs { pixels } else { with_margin(pixels, options.margin) }
  rectangles = if options.format is :runs { [] } else { plan(scan, options.budget) }
  match options.format {
    :text => output.add(report.as_text(name, scan, rectangles, frame))
    :json => output.add(report.as_json(name, scan, rectangles, frame))
    :runs => report.add_runs(edit output, name, scan, frame)
  }

  Tally.of(scan, rectangles)
}

// Reads standard input if there's no path.
fn load(edit loader: Loader, name: Str, path: Path?) -> Scan {
  (if path is some(file) { loader.load_file(file) } else { loader.load_pipe(io.stdin()) }) catch e {
    message = match e {
      io.Error(error) => error.unquoted()
      PgmError(error) => "{name}: {error.message}"
      PngError(error) => "{name}: {error.message}"
      UnknownFormat(_) => "{name}: not a PNG or a binary PGM"
    }

    fail Refusal { message }
  }
}
