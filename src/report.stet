// Adds up the area that's drawn and saved, and words the output.
import json { Json }
import printf
import ./cover { Rectangle }
import ./runs { Scan }

// How many pixels are drawn in each way, and how many aren't drawn at all.
pub data Tally { solid: Int = 0, blended: Int = 0, saved: Int = 0 }

pub fn Tally.of(scan: Scan, rectangles: [Rectangle]) -> Tally {
  var tally = Tally { saved: scan.width * scan.height }
  for rectangle in rectangles {
    pixels = rectangle.area.pixels()
    if rectangle.is_solid { tally.solid += pixels } else { tally.blended += pixels }
    tally.saved -= pixels
  }

  tally
}

pub fn Tally.add(edit self, other: Tally) {
  @solid += other.solid
  @blended += other.blended
  @saved += other.saved
}

// The percentage is rounded down, so that 100% means that nothing is drawn.
pub fn Tally.summary(self) -> Text {
  all = @solid + @blended + @saved
  permille = @saved * 1000 / all
  percent = "{permille / 10}.{permille % 10}%"
  "saves {@saved} of {all} pixels ({percent}), draws {@solid} solid and {@blended} blended"
}

pub fn as_text(name: Str, scan: Scan, rectangles: [Rectangle]) -> Text {
  var out = heading(name, scan)
  for rectangle in rectangles {
    area = rectangle.area
    mode = if rectangle.is_solid { "solid" } else { "blend" }
    out.add("  {mode} {area.width()}x{area.height()} at {area.left},{area.top}\n")
  }

  out.add("  {Tally.of(scan, rectangles).summary()}\n")
  out
}

data JsonPicture is Json {
  file: Text,
  width: Int,
  height: Int,
  rectangles: List<JsonRectangle>,
  pixels: Tally,
}

data JsonRectangle { x: Int, y: Int, width: Int, height: Int, solid: Bool }

pub fn as_json(name: Str, scan: Scan, rectangles: [Rectangle]) -> Text {
  described = JsonPicture {
    file: name,
    width: scan.width,
    height: scan.height,
    rectangles: rectangles.map(rectangle => JsonRectangle {
      x: rectangle.area.left,
      y: rectangle.area.top,
      width: rectangle.area.width(),
      height: rectangle.area.height(),
      solid: rectangle.is_solid,
    }),
    pixels: Tally.of(scan, rectangles),
  }

  "{json.encode(described)}\n"
}

pub fn as_runs(name: Str, scan: Scan) -> Text {
  var out = heading(name, scan)
  for y in 0..scan.height {
    out.add("  row {y}:")
    for run in scan.row(y) {
      out.add("{if run.left == 0 { " " } else { ", " }}{run.right - run.left} {run.opacity.name}")
    }

    out.push('\n')
  }

  out
}

fn heading(name: Str, scan: Scan) -> Text {
  "{printf.replace_control_chars(name)}: {scan.width}x{scan.height}\n"
}
