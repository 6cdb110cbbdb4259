// A plain model of the planner, which walks each area's runs again for every question.
// The real one has to choose the same rectangles, even where two choices save the same.
import ../area { Area }
import ../cover { Rectangle, Split }
import ../picture { Opacity, Picture }
import ./carve { best_carve }
import ./cost { Group, Offer, better }
import ./cuts { best_cut }
import ./runs { Scan }

data Candidate { index: Int, offer: Offer }

pub fn plain_plan(picture: Picture, budget: Int) -> List<Rectangle> {
  scan = Scan(picture)
  whole = Area { left: 0, top: 0, right: picture.width, bottom: picture.height }
  var rectangles = List<Rectangle>(), queue = Heap<Candidate>()
  rectangles.push(trim(scan, whole) else return [])
  consider(edit queue, scan, rectangles, budget, 0)
  while rectangles.size < budget and queue.pop(comes_first) is some(candidate) {
    size_before = rectangles.size
    parts = parts_of(rectangles[candidate.index].area, candidate.offer.split)
    pieces = parts.filter_map(part => trim(scan, part))
    if size_before + pieces.size - 1 <= budget {
      rectangles[candidate.index] = pieces[0]
      rectangles.extend(pieces[1..])
    }

    consider(edit queue, scan, rectangles, budget, candidate.index)
    for index in size_before..rectangles.size {
      consider(edit queue, scan, rectangles, budget, index)
    }
  }

  rectangles.sorted_by(rectangle => (rectangle.area.top, rectangle.area.left))
}

fn consider(edit queue: Heap<Candidate>, scan: Scan, all: [Rectangle], budget: Int, index: Int) {
  (rectangle, spare) = (all[index], budget - all.size)
  if rectangle.is_solid or spare == 0 { return }
  var best = best_cut(scan, rectangle.area)
  if spare > 1 {
    for opacity in [Opacity.solid, Opacity.clear] {
      best = better(best, best_carve(scan, rectangle.area, opacity, spare))
    }
  }

  if best is some(offer) { queue.push(Candidate { index, offer }, comes_first) }
}

fn comes_first(a: Candidate, b: Candidate) -> Bool { a.offer.beats(b.offer) }

pub fn trim(scan: Scan, area: Area) -> Rectangle? {
  group = Group.of(scan, area)
  if group.bounds.is_empty() { return none }
  Rectangle { area: group.bounds, is_solid: group.solid_pixels == group.bounds.pixels() }
}

// The core, and then the sides above, below, left and right of it.
fn parts_of(area: Area, split: Split) -> [Area; 5] {
  (core, corners) = (split.core, split.corners)
  var above = Area { ..area, bottom: core.top }, below = Area { ..area, top: core.bottom }
  var left = Area { ..area, right: core.left }, right = Area { ..area, left: core.right }
  if corners.top_left { left.top = core.top } else { above.left = core.left }
  if corners.top_right { right.top = core.top } else { above.right = core.right }
  if corners.bottom_left { left.bottom = core.bottom } else { below.left = core.left }
  if corners.bottom_right { right.bottom = core.bottom } else { below.right = core.right }
  [core, above, below, left, right]
}
