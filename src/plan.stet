// Chooses the rectangles. It starts with all the visible runs merged into one, and then keeps
// making the split that saves most for each rectangle that it adds.
import ./area { Area }
import ./blocks { Blocks }
import ./carve { best_carve }
import ./cost { Offer, better }
import ./cover { Budget, Cover, Rectangle, draws_once }
import ./cuts { Cutter }
import ./picture { max_side }
import ./runs { Scan }

// A rectangle's largest solid block, and its largest clear one.
type Cores = [Area; 2]

// No rectangle contains these, so the first has to look for its own.
const unknown_cores: Cores = [Area { left: 0, top: 0, right: max_side, bottom: max_side }; 2]

// The best offer for the rectangle at `index`. Each rectangle has at most one in the queue.
data Candidate { index: Int, offer: Offer, cores: Cores }

// `blocks` has the solid ones and then the clear, which are found in the first rectangle.
type Planner { queue: Heap<Candidate> = Heap(), cutter: Cutter, blocks: List<Blocks> = [] }

// Returns the rectangles in reading order.
pub fn plan(scan: Scan, budget: Budget) -> List<Rectangle> {
  claim result.size <= budget
  claim draws_once(result, scan)
  claim every rectangle in result { rectangle.suits(scan) }

  var cover = Cover(scan, budget), planner = Planner { cutter: Cutter() }
  if not cover.rectangles.is_empty() { planner.consider(cover, 0, unknown_cores) }
  while cover.spare() > 0 and planner.queue.pop(comes_first) is some(candidate) {
    size_before = cover.rectangles.size

    // An offer may no longer fit the budget. Its rectangle then stays, and gets a smaller offer.
    _ = cover.split(candidate.index, candidate.offer.split)
    planner.consider(cover, candidate.index, candidate.cores)
    for index in size_before..cover.rectangles.size {
      planner.consider(cover, index, candidate.cores)
    }
  }

  cover.rectangles.sorted_by(rectangle => (rectangle.area.top, rectangle.area.left))
}

// `outer` has the largest blocks of the rectangle that this one was split from.
fn Planner.consider(edit self, cover: Cover, index: Int, outer: Cores) {
  (scan, rectangle) = (cover.scan, cover.rectangles[index])
  if rectangle.is_solid or cover.spare() == 0 { return }
  area = rectangle.area
  var best = @cutter.best_cut(scan, area), cores = outer

  // Any two rectangles can be parted by a straight cut, so carving only helps with room for more.
  if cover.spare() > 1 {
    if @blocks.is_empty() {
      @blocks = [Blocks(scan, area, true), Blocks(scan, area, false)]
    }

    for kind, edit blocks in @blocks {
      // A block that the split left whole is still the largest.
      if not cores[kind].is_within(area) { cores[kind] = blocks.largest(scan, area) }
      best = better(best, best_carve(scan, area, cores[kind], blocks.is_solid, cover.spare()))
    }
  }

  if best is some(offer) { @queue.push(Candidate { index, offer, cores }, comes_first) }
}

fn comes_first(a: Candidate, b: Candidate) -> Bool { a.offer.beats(b.offer) }
