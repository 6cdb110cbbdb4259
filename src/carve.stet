// Prices a split around a block, such as a sprite's solid middle or the hole in a ring. Reaching
// one can take four straight cuts, of which only the last saves anything.
import ./area { Area }
import ./cost { Group, Offer, better }
import ./cover { Corners, Split }
import ./runs { Scan }

// Returns the best way to give a block its own part, that adds no more
// than `spare` rectangles. `area` has to be trimmed, and mustn't be all solid.
pub fn best_carve(scan: Scan, area: Area, core: Area, spare: Int) -> Offer? {
  if core.is_empty() { return none }
  cells = cells_around(scan, area, core)
  cost_before = cost_of_area(cells)
  var best: Offer? = none
  for choice in 0..16 {
    corners = Corners {
      top_left: (choice & 1) == 0,
      top_right: (choice & 2) == 0,
      bottom_left: (choice & 4) == 0,
      bottom_right: (choice & 8) == 0,
    }

    parts = parts_from(cells, corners)
    added = parts.count(part => not part.bounds.is_empty()) - 1
    if added > spare { continue }
    saving = cost_before - parts.sum(part => part.cost())
    best = better(best, Offer { split: Split { core, corners }, saving, added })
  }

  best
}

// Three rows of three, with the core in the middle.
type Cells = [[Group; 3]; 3]

fn cells_around(scan: Scan, area: Area, core: Area) -> Cells {
  xs = [area.left, core.left, core.right, area.right]
  ys = [area.top, core.top, core.bottom, area.bottom]
  var cells = [[Group {}; 3]; 3]
  for row in 0..3 {
    for column in 0..3 {
      cell = Area { left: xs[column], top: ys[row], right: xs[column + 1], bottom: ys[row + 1] }
      cells[row][column] = Group.of(scan, cell)
    }
  }

  cells
}

fn cost_of_area(cells: Cells) -> Int {
  var whole = Group {}
  for row in cells {
    for cell in row { whole.merge(cell) }
  }

  whole.cost()
}

fn parts_from(cells: Cells, corners: Corners) -> [Group; 5] {
  var above = cells[0][1], below = cells[2][1], left = cells[1][0], right = cells[1][2]
  if corners.top_left { above.merge(cells[0][0]) } else { left.merge(cells[0][0]) }
  if corners.top_right { above.merge(cells[0][2]) } else { right.merge(cells[0][2]) }
  if corners.bottom_left { below.merge(cells[2][0]) } else { left.merge(cells[2][0]) }
  if corners.bottom_right { below.merge(cells[2][2]) } else { right.merge(cells[2][2]) }
  [cells[1][1], above, below, left, right]
}
