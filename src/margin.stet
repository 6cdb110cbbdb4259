// Leaves room for texture filtering, which spreads each visible pixel into the clear ones around
// it. Those are made translucent before the planner sees them, so it covers them as it does any
// others: once each, within the budget, and never with a solid rectangle.
must not panic

import ./cover { Rectangle, times_drawn }
import ./scans { Scan, is_opaque }

part proofs/margin

pub type Margin = Int where 0 <= it <= 64

// Whether a visible pixel is at most `margin` away, across, down or diagonally.
pub spec fn is_near_visible(scan: Scan, x: Int, y: Int, margin: Int) -> Bool {
  any from_x: Int, from_y: Int {
    scan.is_visible(from_x, from_y)
      and x - margin <= from_x <= x + margin
      and y - margin <= from_y <= y + margin
  }
}

// Whether `padded` is `scan` with its margin made translucent, as far as the picture's edges.
pub spec fn has_margin(padded: Scan, scan: Scan, margin: Int) -> Bool {
  padded.width == scan.width and padded.height == scan.height and every x in 0..scan.width {
    every y in 0..scan.height {
      padded.is_visible(x, y) == is_near_visible(scan, x, y, margin)
        and (padded.opacity_at(x, y) == :solid) == (scan.opacity_at(x, y) == :solid)
    }
  }
}

// No soft edge is cut off or drawn twice, and no clear pixel is drawn without blending.
pub spec fn draws_margin(rectangles: [Rectangle], scan: Scan, margin: Int) -> Bool {
  (every x: Int, y: Int {
    if scan.whole().has(x, y) and is_near_visible(scan, x, y, margin) {
      times_drawn(rectangles, x, y) == 1
    }
  }) and every rectangle in rectangles { not rectangle.is_solid or is_opaque(rectangle.area, scan) }
}

pub fn with_margin(take scan: Scan, margin: Margin) -> Scan {
  claim has_margin(result, old scan, margin)
  claim if margin == 0 { result == old scan }

  var reach = 0
  while reach < margin {
    // Each step leaves a whole margin, which the next one widens.
    invariant has_margin(scan, old scan, reach)

    // A longer step would leave a gap beside a pixel on the edge, which only spreads inward.
    step = min(reach + 1, margin - reach)
    proof spread_adds_to_margin(scan, old scan, reach, step)
    scan.spread(step)
    reach += step
  }

  scan
}
