// Words the output for one picture or frame.
import json { Json }
import printf
import ./area { Area }
import ./cover { Rectangle, draws_once, times_drawn }
import ./frame { Frame, Place }
import ./output { Output }
import ./scans { Scan }
import ./tallies { Tally }

// Only rectangles that keep the rules can be printed.
spec fn is_cover(rectangles: [Rectangle], scan: Scan) -> Bool {
  draws_once(rectangles, scan) and every rectangle in rectangles { rectangle.suits(scan) }
}

// With a frame, `scan` has just that frame's pixels, and the rectangles are measured from its
// corner.
pub spec fn is_sized_for(scan: Scan, frame: Frame?) -> Bool {
  if frame is some(given) { scan.width == given.width and scan.height == given.height }
}

pub fn as_text(name: Str, scan: Scan, rectangles: [Rectangle], frame: Frame? = none) -> Text {
  proved require is_cover(rectangles, scan), is_sized_for(scan, frame)

  var out = heading(name, scan, frame)
  for rectangle in rectangles {
    place = place_in_file(rectangle.area, frame)
    mode = if rectangle.is_solid { "solid" } else { "blend" }
    out.add("  {mode} {place.width}x{place.height} at {place.x},{place.y}\n")
  }

  out.add("  {Tally.of(scan, rectangles).summary()}\n")
  out
}

// The optional fields are only written for a frame.
data JsonPicture is Json {
  file: Text,
  frame: Text?,
  x: Int?,
  y: Int?,
  width: Int,
  height: Int,
  rectangles: List<JsonRectangle>,
  pixels: Tally,
}

data JsonRectangle { x: Int, y: Int, width: Int, height: Int, solid: Bool, draw: Place? }

pub fn as_json(name: Str, scan: Scan, rectangles: [Rectangle], frame: Frame? = none) -> Text {
  proved require is_cover(rectangles, scan), is_sized_for(scan, frame)

  described = JsonPicture {
    file: name,
    frame: frame?.name,
    x: frame?.left,
    y: frame?.top,
    width: scan.width,
    height: scan.height,
    rectangles: describe_all(rectangles, frame),
    pixels: Tally.of(scan, rectangles),
  }

  "{json.encode(described)}\n"
}

fn describe_all(rectangles: [Rectangle], frame: Frame?) -> List<JsonRectangle> {
  // Each pixel of the upright sprite is drawn as often as it's covered where it lies.
  claim every x: Int, y: Int {
    if frame is some(given) {
      result.count(each => each.draw is some(place) and place.has(x, y))
        == times_drawn(rectangles, given.lying_x(x, y), given.lying_y(x, y))
    }
  }

  rectangles.map(rectangle => describe(rectangle, frame))
}

fn describe(rectangle: Rectangle, frame: Frame?) -> JsonRectangle {
  Place { x, y, width, height } = place_in_file(rectangle.area, frame)
  draw = frame.map(given => given.place_in_sprite(rectangle.area))
  JsonRectangle { x, y, width, height, solid: rectangle.is_solid, draw }
}

fn place_in_file(area: Area, frame: Frame?) -> Place {
  claim every x: Int, y: Int {
    result.has(x, y)
      == if frame is some(given) { area.has(x - given.left, y - given.top) } else { area.has(x, y) }
  }

  (left, top) = (frame?.left else 0, frame?.top else 0)
  Place { x: left + area.left, y: top + area.top, width: area.width(), height: area.height() }
}

// The runs can take far more memory than the picture, so they go straight into the output's pages.
pub fn add_runs(edit out: Output, name: Str, scan: Scan, frame: Frame? = none) {
  proved require is_sized_for(scan, frame)

  out.add(heading(name, scan, frame))
  for y in 0..scan.height {
    out.add("  row ")
    out.add_number((frame?.top else 0) + y)
    for run in scan.row(y) {
      out.add(if run.left == 0 { ": " } else { ", " })
      out.add_number(run.right - run.left)
      out.add(" ")
      out.add(run.opacity.name)
    }

    out.add("\n")
  }
}

fn heading(name: Str, scan: Scan, frame: Frame?) -> Text {
  file = printf.replace_control_chars(name)
  given = frame else return "{file}: {scan.width}x{scan.height}\n"
  label = printf.replace_control_chars(given.name)
  "{file}#{label}: {scan.width}x{scan.height} at {given.left},{given.top}\n"
}
