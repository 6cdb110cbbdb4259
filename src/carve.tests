import ./blocks { Blocks }
import ./plain/cost as plain_costs { cost_of }
import ./cover { Cover }
import ./samples { Collage }

// The planner would ask again forever if an offer took more of the budget than it said.
test "an offer saves and adds just what it says" (collage: Collage, is_hole: Bool, extra: u8) {
  scan = Scan(collage.picture())
  var cover = Cover(scan, Int(extra) % 5 + 1)
  before = cover.rectangles.first() else return
  if before.is_solid { return }
  var blocks = Blocks(scan, before.area, not is_hole)
  core = blocks.largest(scan, before.area)
  offer = best_carve(scan, before.area, core, not is_hole, cover.spare()) else return
  expect cover.split(0, offer.split)
  expect offer.added == cover.rectangles.size - 1 and offer.added > 0
  expect offer.saving == cost_of(before) - cover.rectangles.sum(cost_of) and offer.saving > 0
}
