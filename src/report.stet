// Adds up the area that's drawn and saved, and words the output.
import json { Json }
import printf
import ./area { Area }
import ./cover { Rectangle, draws_once, times_drawn }
import ./frame { Frame, Place }
import ./output { Output }
import ./picture { max_side }
import ./scans { Scan }

part proofs/report

const piece_size = 4096

// How many pixels are drawn in each way, and how many aren't drawn at all.
pub data Tally { solid: Int = 0, blended: Int = 0, saved: Int = 0 }

type Fate = solid | blended | saved

spec fn fate(rectangles: [Rectangle], x: Int, y: Int) -> Fate {
  if rectangles.any(each => each.area.has(x, y) and each.is_solid) { return :solid }
  if rectangles.any(each => each.area.has(x, y)) { :blended } else { :saved }
}

// Counts a picture's pixels one at a time.
spec fn count(rectangles: [Rectangle], wanted: Fate, width: Int, height: Int) -> Int {
  range_list(0, height).sum(y => count_in_row(rectangles, wanted, width, y))
}

spec fn count_in_row(rectangles: [Rectangle], wanted: Fate, width: Int, y: Int) -> Int {
  range_list(0, width).count(x => fate(rectangles, x, y) == wanted)
}

spec fn are_apart(rectangles: [Rectangle]) -> Bool {
  every x: Int, y: Int { times_drawn(rectangles, x, y) <= 1 }
}

pub fn Tally.of(scan: Scan, rectangles: [Rectangle]) -> Tally {
  proved require are_apart(rectangles), every rectangle in rectangles { rectangle.suits(scan) }
  claim never panics
  claim min(result.solid, min(result.blended, result.saved)) >= 0
    and result.solid + result.blended + result.saved == scan.width * scan.height
  claim result.saved == count(rectangles, :saved, scan.width, scan.height)
  claim result.solid == count(rectangles, :solid, scan.width, scan.height)
  claim result.blended == count(rectangles, :blended, scan.width, scan.height)

  proof fates(rectangles, scan.width, scan.height)
  proof sizes_are_draws(rectangles, true, scan.width, scan.height)
  proof sizes_are_draws(rectangles, false, scan.width, scan.height)
  var tally = Tally { saved: scan.width * scan.height }
  for done, rectangle in rectangles {
    invariant tally.solid == size_of(rectangles[..done], true)
      and tally.blended == size_of(rectangles[..done], false)
    invariant tally.solid >= 0
      and tally.blended >= 0
      and tally.solid + tally.blended + tally.saved == scan.width * scan.height

    prove size_of(rectangles[..done + 1], true) <= size_of(rectangles, true)
    prove size_of(rectangles[..done + 1], false) <= size_of(rectangles, false)
    pixels = rectangle.area.pixels()
    prove pixels == pixels_of(rectangle.area)
    if rectangle.is_solid { tally.solid += pixels } else { tally.blended += pixels }
    tally.saved -= pixels
  }

  tally
}

pub fn Tally.add(edit self, other: Tally) {
  @solid += other.solid
  @blended += other.blended
  @saved += other.saved
}

fn Tally.all(self) -> Int { @solid + @blended + @saved }

// This is rounded down, so it never overstates the saving, and 100% means that nothing is drawn.
fn Tally.permille_saved(self) -> Int {
  require @solid >= 0, @blended >= 0, @saved >= 0
  claim result * @all() <= @saved * 1000 < (result + 1) * @all()
  claim (result == 1000) == (@solid == 0 and @blended == 0)

  Int(i128(@saved) * 1000 / @all())
}

pub fn Tally.summary(self) -> Text {
  (all, permille) = (@all(), @permille_saved())
  percent = "{permille / 10}.{permille % 10}%"
  "saves {@saved} of {all} pixels ({percent}), draws {@solid} solid and {@blended} blended"
}

// Only rectangles that keep the rules can be printed.
spec fn is_cover(rectangles: [Rectangle], scan: Scan) -> Bool {
  draws_once(rectangles, scan) and every rectangle in rectangles { rectangle.suits(scan) }
}

// With a frame, `scan` has just that frame's pixels, and the rectangles are measured from its
// corner.
pub spec fn is_sized_for(scan: Scan, frame: Frame?) -> Bool {
  if frame is some(given) { scan.width == given.width and scan.height == given.height }
}

pub fn as_text(name: Str, scan: Scan, rectangles: [Rectangle], frame: Frame? = none) -> Text {
  proved require is_cover(rectangles, scan), is_sized_for(scan, frame)

  var out = heading(name, scan, frame)
  for rectangle in rectangles {
    place = place_in_file(rectangle.area, frame)
    mode = if rectangle.is_solid { "solid" } else { "blend" }
    out.add("  {mode} {place.width}x{place.height} at {place.x},{place.y}\n")
  }

  out.add("  {Tally.of(scan, rectangles).summary()}\n")
  out
}

// The optional fields are only written for a frame.
data JsonPicture is Json {
  file: Text,
  frame: Text?,
  x: Int?,
  y: Int?,
  width: Int,
  height: Int,
  rectangles: List<JsonRectangle>,
  pixels: Tally,
}

data JsonRectangle { x: Int, y: Int, width: Int, height: Int, solid: Bool, draw: Place? }

pub fn as_json(name: Str, scan: Scan, rectangles: [Rectangle], frame: Frame? = none) -> Text {
  proved require is_cover(rectangles, scan), is_sized_for(scan, frame)

  described = JsonPicture {
    file: name,
    frame: frame?.name,
    x: frame?.left,
    y: frame?.top,
    width: scan.width,
    height: scan.height,
    rectangles: describe_all(rectangles, frame),
    pixels: Tally.of(scan, rectangles),
  }

  "{json.encode(described)}\n"
}

fn describe_all(rectangles: [Rectangle], frame: Frame?) -> List<JsonRectangle> {
  // Each pixel of the upright sprite is drawn as often as it's covered where it lies.
  claim every x: Int, y: Int {
    if frame is some(given) {
      result.count(each => each.draw is some(place) and place.has(x, y))
        == times_drawn(rectangles, given.lying_x(x, y), given.lying_y(x, y))
    }
  }

  rectangles.map(rectangle => describe(rectangle, frame))
}

fn describe(rectangle: Rectangle, frame: Frame?) -> JsonRectangle {
  Place { x, y, width, height } = place_in_file(rectangle.area, frame)
  draw = frame.map(given => given.place_in_sprite(rectangle.area))
  JsonRectangle { x, y, width, height, solid: rectangle.is_solid, draw }
}

fn place_in_file(area: Area, frame: Frame?) -> Place {
  claim every x: Int, y: Int {
    result.has(x, y)
      == if frame is some(given) { area.has(x - given.left, y - given.top) } else { area.has(x, y) }
  }

  (left, top) = (frame?.left else 0, frame?.top else 0)
  Place { x: left + area.left, y: top + area.top, width: area.width(), height: area.height() }
}

// The runs can take far more memory than the picture, so they're added a piece at a time.
pub fn add_runs(edit out: Output, name: Str, scan: Scan, frame: Frame? = none) {
  proved require is_sized_for(scan, frame)

  var text = heading(name, scan, frame)
  for y in 0..scan.height {
    text.add("  row {(frame?.top else 0) + y}:")
    for run in scan.row(y) {
      text.add("{if run.left == 0 { " " } else { ", " }}{run.right - run.left} {run.opacity.name}")
      if text.size >= piece_size {
        out.add(text)
        text.clear()
      }
    }

    text.push('\n')
  }

  out.add(text)
}

fn heading(name: Str, scan: Scan, frame: Frame?) -> Text {
  file = printf.replace_control_chars(name)
  given = frame else return "{file}: {scan.width}x{scan.height}\n"
  label = printf.replace_control_chars(given.name)
  "{file}#{label}: {scan.width}x{scan.height} at {given.left},{given.top}\n"
}
