// Chooses the rectangles. It starts with all the visible runs merged into one, and then keeps
// making the split that saves most for each rectangle that it adds.
import ./carve { best_carve }
import ./cost { Offer, better }
import ./cover { Budget, Cover, Rectangle, draws_once }
import ./cuts { Cutter }
import ./picture { Opacity }
import ./runs { Scan }

// The best offer for the rectangle at `index`. Each rectangle has at most one in the queue.
data Candidate { index: Int, offer: Offer }

// Returns the rectangles in reading order.
pub fn plan(scan: Scan, budget: Budget) -> List<Rectangle> {
  claim result.size <= budget
  claim draws_once(result, scan.picture)
  claim every rectangle in result { rectangle.suits(scan.picture) }

  var cover = Cover(scan, budget), queue = Heap<Candidate>(), cutter = Cutter()
  if not cover.rectangles.is_empty() { consider(edit queue, edit cutter, scan, cover, 0) }
  while cover.spare() > 0 and queue.pop(comes_first) is some(candidate) {
    size_before = cover.rectangles.size

    // An offer may no longer fit the budget. Its rectangle then stays, and gets a smaller offer.
    _ = cover.split(candidate.index, candidate.offer.split)
    consider(edit queue, edit cutter, scan, cover, candidate.index)
    for index in size_before..cover.rectangles.size {
      consider(edit queue, edit cutter, scan, cover, index)
    }
  }

  cover.rectangles.sorted_by(rectangle => (rectangle.area.top, rectangle.area.left))
}

fn consider(
  edit queue: Heap<Candidate>,
  edit cutter: Cutter,
  scan: Scan,
  cover: Cover,
  index: Int,
) {
  rectangle = cover.rectangles[index]
  if rectangle.is_solid or cover.spare() == 0 { return }
  var best = cutter.best_cut(scan, rectangle.area)

  // Any two rectangles can be parted by a straight cut, so carving only helps with room for more.
  if cover.spare() > 1 {
    for opacity in [Opacity.solid, Opacity.clear] {
      best = better(best, best_carve(scan, rectangle.area, opacity, cover.spare()))
    }
  }

  if best is some(offer) { queue.push(Candidate { index, offer }, comes_first) }
}

fn comes_first(a: Candidate, b: Candidate) -> Bool { a.offer.beats(b.offer) }
