// Adds up the area that's drawn and saved.
import ./area { Area }
import ./cover { Rectangle, times_drawn }
import ./picture { max_side }
import ./scans { Scan }

part proofs/tallies

// How many pixels are drawn in each way, and how many aren't drawn at all.
pub data Tally { solid: Int = 0, blended: Int = 0, saved: Int = 0 }

type Fate = solid | blended | saved

spec fn fate(rectangles: [Rectangle], x: Int, y: Int) -> Fate {
  if rectangles.any(each => each.area.has(x, y) and each.is_solid) { return :solid }
  if rectangles.any(each => each.area.has(x, y)) { :blended } else { :saved }
}

// Counts a picture's pixels one at a time.
spec fn count(rectangles: [Rectangle], wanted: Fate, width: Int, height: Int) -> Int {
  range_list(0, height).sum(y => count_in_row(rectangles, wanted, width, y))
}

spec fn count_in_row(rectangles: [Rectangle], wanted: Fate, width: Int, y: Int) -> Int {
  range_list(0, width).count(x => fate(rectangles, x, y) == wanted)
}

spec fn are_apart(rectangles: [Rectangle]) -> Bool {
  every x: Int, y: Int { times_drawn(rectangles, x, y) <= 1 }
}

pub fn Tally.of(scan: Scan, rectangles: [Rectangle]) -> Tally {
  proved require are_apart(rectangles), every rectangle in rectangles { rectangle.suits(scan) }
  claim never panics
  claim min(result.solid, min(result.blended, result.saved)) >= 0
    and result.solid + result.blended + result.saved == scan.width * scan.height
  claim result.saved == count(rectangles, :saved, scan.width, scan.height)
  claim result.solid == count(rectangles, :solid, scan.width, scan.height)
  claim result.blended == count(rectangles, :blended, scan.width, scan.height)

  proof fates(rectangles, scan.width, scan.height)
  proof sizes_are_draws(rectangles, true, scan.width, scan.height)
  proof sizes_are_draws(rectangles, false, scan.width, scan.height)
  var tally = Tally { saved: scan.width * scan.height }
  for done, rectangle in rectangles {
    invariant tally.solid == size_of(rectangles[..done], true)
      and tally.blended == size_of(rectangles[..done], false)
    invariant tally.solid >= 0
      and tally.blended >= 0
      and tally.solid + tally.blended + tally.saved == scan.width * scan.height

    prove size_of(rectangles[..done + 1], true) <= size_of(rectangles, true)
    prove size_of(rectangles[..done + 1], false) <= size_of(rectangles, false)
    pixels = rectangle.area.pixels()
    prove pixels == pixels_of(rectangle.area)
    if rectangle.is_solid { tally.solid += pixels } else { tally.blended += pixels }
    tally.saved -= pixels
  }

  tally
}

pub fn Tally.add(edit self, other: Tally) {
  @solid += other.solid
  @blended += other.blended
  @saved += other.saved
}

fn Tally.all(self) -> Int { @solid + @blended + @saved }

// This is rounded down, so it never overstates the saving, and 100% means that nothing is drawn.
fn Tally.permille_saved(self) -> Int {
  require @solid >= 0, @blended >= 0, @saved >= 0
  claim result * @all() <= @saved * 1000 < (result + 1) * @all()
  claim (result == 1000) == (@solid == 0 and @blended == 0)

  Int(i128(@saved) * 1000 / @all())
}

pub fn Tally.summary(self) -> Text {
  (all, permille) = (@all(), @permille_saved())
  percent = "{permille / 10}.{permille % 10}%"
  "saves {@saved} of {all} pixels ({percent}), draws {@solid} solid and {@blended} blended"
}
