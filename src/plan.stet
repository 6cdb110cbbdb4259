// Chooses the rectangles. It starts with all the visible runs merged into one, and then keeps
// making the split that saves most for each rectangle that it adds.
must only panic explicitly

import ./area { Area }
import ./blocks { Blocks }
import ./carve { best_carve }
import ./cost { Offer, better }
import ./cover { Budget, Cover, Rectangle, draws_once }
import ./cuts { Cutter }
import ./picture { max_side }
import ./scans { Scan }
import ./towers { out_of_ids }

// A rectangle's largest solid block, and its largest clear one.
type LargestBlocks = [Area; 2]

// No rectangle contains these, so the first has to look for its own.
const unknown_blocks: LargestBlocks =
  [Area { left: 0, top: 0, right: max_side, bottom: max_side }; 2]

// The best offer for the rectangle at `index`. Each rectangle has at most one in the queue.
data Candidate { index: Int, offer: Offer, largest: LargestBlocks }

// `blocks` has the solid ones and then the clear, which are found in the first rectangle.
type Planner { queue: Heap<Candidate> = Heap(), cutter: Cutter, blocks: List<Blocks> = [] }

spec fn Planner.suits(self, cover: Cover) -> Bool {
  (@blocks.size is 0 | 2)
    and (every blocks in @blocks { blocks.bounds == cover.bounds })
    and (every each in @queue.items() {
      cover.rectangles.get(each.index) is some(rectangle) and each.offer.split.fits(rectangle.area)
    })
    and every index: Int { @offers_for(index) <= 1 }
}

spec fn Planner.offers_for(self, index: Int) -> Int {
  @queue.items().count(each => each.index == index)
}

// Returns the rectangles in reading order.
pub fn plan(scan: Scan, budget: Budget) -> List<Rectangle> {
  claim never panics except [out_of_ids, "deep recursion"]
  claim result.size <= budget
  claim draws_once(result, scan)
  claim every rectangle in result { rectangle.suits(scan) }

  var cover = Cover(scan, budget), planner = Planner { cutter: Cutter() }
  if not cover.rectangles.is_empty() { planner.consider(cover, 0, unknown_blocks) }
  while cover.spare() > 0 and planner.queue.pop(comes_first) is some(candidate) {
    invariant planner.suits(cover) and cover.scan == scan and cover.budget == budget

    size_before = cover.rectangles.size
    prove planner.offers_for(candidate.index) == 0
    prove every each in planner.queue.items() {
      each.index != candidate.index and each.index < size_before
    }

    // An offer may no longer fit the budget. Its rectangle then stays, and gets a smaller offer.
    _ = cover.split(candidate.index, candidate.offer.split)
    planner.consider(cover, candidate.index, candidate.largest)
    for index in size_before..cover.rectangles.size {
      invariant planner.suits(cover)
        and every later in index..cover.rectangles.size { planner.offers_for(later) == 0 }

      planner.consider(cover, index, candidate.largest)
    }
  }

  cover.rectangles.sorted_by(rectangle => (rectangle.area.top, rectangle.area.left))
}

// `outer` has the largest blocks of the rectangle that this one was split from.
fn Planner.consider(edit self, cover: Cover, index: Int, outer: LargestBlocks) {
  proved require 0 <= index < cover.rectangles.size, @suits(cover), @offers_for(index) == 0
  claim @suits(cover)
  claim every other: Int {
    other == index or @offers_for(other) == (old self).offers_for(other)
  }

  (scan, rectangle) = (cover.scan, cover.rectangles[index])
  if rectangle.is_solid or cover.spare() == 0 { return }
  area = rectangle.area
  var best = @cutter.best_cut(scan, area), largest = outer

  // Any two rectangles can be parted by a straight cut, so carving only helps with room for more.
  if cover.spare() > 1 {
    if @blocks.is_empty() {
      @blocks = [Blocks(scan, cover.bounds, true), Blocks(scan, cover.bounds, false)]
    }

    for kind, edit blocks in @blocks {
      invariant every each in @blocks { each.bounds == cover.bounds }
      invariant if best is some(offer) { offer.split.fits(area) }

      // A block that the split left whole is still the largest.
      if not largest[kind].is_within(area) { largest[kind] = blocks.largest(scan, area) }
      best = better(best, best_carve(scan, area, largest[kind], blocks.is_solid, cover.spare()))
    }
  }

  if best is some(offer) {
    @queue.push(Candidate { index, offer, largest }, comes_first)
  }
}

fn comes_first(a: Candidate, b: Candidate) -> Bool { a.offer.beats(b.offer) }
