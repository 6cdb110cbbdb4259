// Why spreading a margin by a step leaves no gaps in it.
part of margin

proof fn spread_adds_to_margin(padded: Scan, scan: Scan, reach: Int, step: Int) {
  require has_margin(padded, scan, reach), 0 < step <= reach + 1
  claim every x in 0..scan.width {
    every y in 0..scan.height {
      padded.is_visible_around(x, y, step) == is_near_visible(scan, x, y, reach + step)
    }
  } by {
    spread_reaches(padded, scan, reach, step, x, y)
  }
}

proof fn spread_reaches(padded: Scan, scan: Scan, reach: Int, step: Int, x: Int, y: Int) {
  require has_margin(padded, scan, reach), 0 < step <= reach + 1
  require 0 <= x < scan.width, 0 <= y < scan.height
  claim padded.is_visible_around(x, y, step) == is_near_visible(scan, x, y, reach + step)

  // A step toward a visible pixel never passes it, so it stays inside the picture.
  prove every from_x: Int, from_y: Int {
    if scan.is_visible(from_x, from_y)
        and x - reach - step <= from_x <= x + reach + step
        and y - reach - step <= from_y <= y + reach + step {
      padded.is_visible(toward(x, from_x, reach, step), toward(y, from_y, reach, step))
    }
  }
}

// Steps from `at` toward `goal`, unless it's within reach already.
spec fn toward(at: Int, goal: Int, reach: Int, step: Int) -> Int {
  if goal < at - reach { at - step } else if goal > at + reach { at + step } else { at }
}
