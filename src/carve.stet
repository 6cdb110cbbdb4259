// Prices a split around a block, such as a sprite's solid middle or the hole in a ring. Reaching
// one can take four straight cuts, of which only the last saves anything.
must not panic

import ./area { Area }
import ./cost { Offer, blended_pixel_cost, pixel_cost }
import ./cover { Corners, Split }
import ./picture { max_side }
import ./scans { Scan, has_few_pixels, max_pixels }

// The core's edges cut the area into nine cells, which are numbered in reading order. Each has the
// box around its visible pixels, and that box's size if it's all solid. The others stay clear.
const lanes = 16
const core_cell = 4

type Position = i32 where it >= 0

data Cells {
  lefts: [Position; lanes] = [max_side; lanes],
  tops: [Position; lanes] = [max_side; lanes],
  rights: [Position; lanes] = [0; lanes],
  bottoms: [Position; lanes] = [0; lanes],
  solid_pixels: [Size; lanes] = [0; lanes],
}

// Whether each cell's box is inside the area, or inside out.
spec fn Cells.are_within(self, area: Area) -> Bool {
  every cell in 0..lanes {
    area.left <= @lefts[cell]
      and @rights[cell] <= area.right
      and area.top <= @tops[cell]
      and @bottoms[cell] <= area.bottom
  }
}

// The sides above, below, left and right of the core can each be made in four ways: from the
// middle cell, with or without the first corner, and with or without the second. Cell 9 stands for
// a corner that's left out.
const middles = [1, 1, 1, 1, 7, 7, 7, 7, 3, 3, 3, 3, 5, 5, 5, 5]
const first_corners = [0, 9, 0, 9, 6, 9, 6, 9, 9, 0, 9, 0, 9, 2, 9, 2]
const second_corners = [2, 2, 9, 9, 8, 8, 9, 9, 9, 9, 6, 6, 9, 9, 8, 8]

// Each bit of a choice gives one corner to the side that's left or right of the core.
fn corners_of(choice: Int) -> Corners {
  Corners {
    top_left: (choice & 1) == 0,
    top_right: (choice & 2) == 0,
    bottom_left: (choice & 4) == 0,
    bottom_right: (choice & 8) == 0,
  }
}

// Adds up a value for each of the four sides that each choice makes.
inline fn sum_of_sides(sides: [Int; lanes]) -> [Int; lanes] {
  var sums = sides
  for choice in 0..lanes {
    sums[choice] = sides[choice % 4]
      + sides[4 + choice / 4]
      + sides[8 + choice % 2 + choice / 4 % 2 * 2]
      + sides[12 + choice / 2 % 2 + choice / 8 * 2]
  }

  sums
}

// Returns the best way to give a block its own part, that adds no more than `spare` rectangles.
// `area` has to be trimmed, and mustn't be all solid.
pub simd fn best_carve(scan: Scan, area: Area, core: Area, is_solid: Bool, spare: Int) -> Offer? {
  require area.is_within(scan.whole()), core.is_empty() or core.is_within(area)
  claim if result is some(offer) { offer.split.fits(area) }

  if core.is_empty() { return none }
  proof has_few_pixels(area, scan)
  proof has_few_pixels(core, scan)
  cells = cells_around(scan, area, core)

  var costs = [0; lanes], counts = [0; lanes]
  for side in 0..lanes {
    invariant every k in 0..lanes {
      0 <= costs[k] <= blended_pixel_cost * max_pixels and 0 <= counts[k] <= 1
    }

    (a, b, c) = (middles[side], first_corners[side], second_corners[side])
    width = max(cells.rights[a], max(cells.rights[b], cells.rights[c]))
      - min(cells.lefts[a], min(cells.lefts[b], cells.lefts[c]))
    height = max(cells.bottoms[a], max(cells.bottoms[b], cells.bottoms[c]))
      - min(cells.tops[a], min(cells.tops[b], cells.tops[c]))
    pixels = Int(max(width, 0)) * max(height, 0)
    prove width <= area.width() and height <= area.height()
    prove pixels <= area.pixels()
    solid_pixels = cells.solid_pixels[a] + cells.solid_pixels[b] + cells.solid_pixels[c]
    costs[side] = if solid_pixels == pixels {
      pixels * pixel_cost(true)
    } else {
      pixels * blended_pixel_cost
    }

    counts[side] = Int(pixels > 0)
  }

  (side_costs, side_counts) = (sum_of_sides(costs), sum_of_sides(counts))
  prove every k in 0..lanes {
    0 <= side_costs[k] <= 4 * blended_pixel_cost * max_pixels and 0 <= side_counts[k] <= 4
  }

  core_cost = if is_solid { core.pixels() * pixel_cost(true) } else { 0 }
  most_saved = blended_pixel_cost * area.pixels() - core_cost

  // Twelve times the saving for each rectangle is a whole number. The first of the best is taken.
  var ranks = [0; lanes]
  for choice in 0..lanes {
    (saving, added) = (most_saved - side_costs[choice], side_counts[choice] - Int(not is_solid))
    times = if added == 1 { 12 } else if added == 2 { 6 } else if added == 3 { 4 } else { 3 }
    ranks[choice] = if added <= spare { saving * times } else { -1 }
  }

  var best = -1, winners: u16 = 0
  for choice in 0..lanes {
    invariant best == -1 or any k in 0..choice { ranks[k] == best }

    best = max(best, ranks[choice])
  }

  if best < 0 { return none }
  for choice in 0..lanes {
    invariant winners != 0 or every k in 0..choice { ranks[k] != best }

    winners |= if ranks[choice] == best { u16(1) << choice } else { 0 }
  }

  choice = winners.trailing_zeros()
  Offer {
    split: Split { core, corners: corners_of(choice) },
    saving: most_saved - side_costs[choice],
    added: side_counts[choice] - Int(not is_solid),
  }
}

inline fn cells_around(scan: Scan, area: Area, core: Area) -> Cells {
  proved require area.is_within(scan.whole()), core.is_within(area), not core.is_empty()
  claim result.are_within(area)

  xs = [area.left, core.left, core.right, area.right]
  ys = [area.top, core.top, core.bottom, area.bottom]

  // The core often touches the area's edges, and then there are few cells to look at. `wanted` has
  // a bit for each, in rows of three. `columns` is one such row, and `rows` has the first bit of
  // each row that isn't empty, so their product repeats `columns` in those rows, with no branch.
  columns = 0b010 + 0b001 * Int(area.left < core.left) + 0b100 * Int(core.right < area.right)
  rows = 0b000_001_000
    + 0b000_000_001 * Int(area.top < core.top)
    + 0b001_000_000 * Int(core.bottom < area.bottom)
  var cells = Cells {}, wanted = u64(columns * rows - (1 << core_cell))
  while wanted != 0 {
    invariant wanted < 1 << 9 and cells.are_within(area)

    cell = wanted.trailing_zeros()
    wanted &= wanted - 1
    (row, column) = (cell / 3, cell % 3)
    bounds = scan.visible_bounds(Area {
      left: xs[column],
      top: ys[row],
      right: xs[column + 1],
      bottom: ys[row + 1],
    })

    if bounds.is_empty() { continue }
    (cells.lefts[cell], cells.rights[cell]) = (Position(bounds.left), Position(bounds.right))
    (cells.tops[cell], cells.bottoms[cell]) = (Position(bounds.top), Position(bounds.bottom))
    if scan.is_solid(bounds) { cells.solid_pixels[cell] = bounds.pixels() }
  }

  cells
}
