// Leaves room for texture filtering, which spreads each visible pixel into the clear ones around
// it. Those are made translucent before the planner sees them, so it covers them as it does any
// others: once each, within the budget, and never with a solid rectangle.
must not panic

import ./runs { Scan }

pub type Margin = Int where 0 <= it <= 64

// Whether a visible pixel is at most `margin` away, across, down or diagonally.
pub spec fn is_near_visible(scan: Scan, x: Int, y: Int, margin: Int) -> Bool {
  any from_x: Int, from_y: Int {
    scan.is_visible(from_x, from_y)
      and x - margin <= from_x <= x + margin
      and y - margin <= from_y <= y + margin
  }
}

// Whether `padded` is `scan` with its margin made translucent, as far as the picture's edges.
pub spec fn has_margin(padded: Scan, scan: Scan, margin: Int) -> Bool {
  padded.width == scan.width and padded.height == scan.height and every x in 0..scan.width {
    every y in 0..scan.height {
      padded.is_visible(x, y) == is_near_visible(scan, x, y, margin)
        and (padded.opacity_at(x, y) == :solid) == (scan.opacity_at(x, y) == :solid)
    }
  }
}

pub fn with_margin(take scan: Scan, margin: Margin) -> Scan {
  claim has_margin(result, old scan, margin)
  claim if margin == 0 { result == old scan }

  var reach = 0
  while reach < margin {
    // A longer step would leave a gap beside a pixel on the edge, which only spreads inward.
    step = min(reach + 1, margin - reach)
    scan.spread(step)
    reach += step
  }

  scan
}
