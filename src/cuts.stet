// Finds the straight cut that saves most. One pass over an area's masks finds how far each row's
// runs reach, and that's enough to price every cut between rows or between columns.
must not panic

import masks
import ./area { Area }
import ./cost { Offer, better, blended_pixel_cost, pixel_cost }
import ./cover { Corners, Split }
import ./picture { Edge, max_side }
import ./scans {
  Scan, band_height, columns_mask, has_few_pixels, is_trimmed, max_pixels, strip_width,
}

part proofs/cuts

// How many numbers of 32 bits fill a vector, and how many of 64.
const lanes = 16
const wide_lanes = 8

type Reach = i32 where it >= 0

// A line is a row or a column, and is described here as a row. `to_right` is the distance from the
// area's left edge to the end of the line's last visible run, and `to_left` is the same from the
// other side. Both are 0 for a clear line, and for the spare ones that fill the last vector.
data Reaches { to_left: List<Reach> = [], to_right: List<Reach> = [] }

// The clear lines from `start` up to `end`.
data Gap { start: Int, end: Int }

// Space that's used again for each area. `before[i]` is the width of the box around lines 0 to i,
// and `after[i]` that of the box around line i and the rest.
pub type Cutter {
  rows: Reaches = Reaches {},
  starting: Reaches = Reaches {},  // for each column, the rows whose first run starts in it
  ending: Reaches = Reaches {},    // and those whose last run ends in it
  before: List<i32> = [],
  after: List<i32> = [],
  drawn: List<Int> = [],  // how many pixels each cut leaves to be drawn
  gaps: List<Gap> = [],
}

pub fn Cutter.new() -> Cutter { Cutter {} }

// `area` has to be trimmed, with a visible pixel at each edge, and mustn't be all solid. Returns
// none if no cut saves anything.
pub simd fn Cutter.best_cut(edit self, scan: Scan, area: Area) -> Offer? {
  require area.is_within(scan.whole()), not area.is_empty()
  proved require is_trimmed(area, scan)
  claim if result is some(offer) { offer.split.fits(area) }

  proof has_few_pixels(area, scan)
  (width, height) = (area.width(), area.height())
  (row_room, column_room) = (height.round_up(lanes), width.round_up(lanes))
  @before.grow_to(max(row_room, column_room) + lanes, 0)
  @after.grow_to(max(row_room, column_room) + lanes, 0)
  @drawn.grow_to(max(row_room, column_room) + lanes, 0)

  @gaps.clear()
  if measure_rows(scan, area, edit @rows) { find_clear_rows(@rows.to_right[..height], edit @gaps) }

  // Since the area is trimmed, its first and last rows aren't clear, and some row reaches each
  // side.
  prove @rows.meet(0, width)
    and @rows.meet(height - 1, width)
    and (any y in 0..height { @rows.to_left[y] == width })
    and any y in 0..height { @rows.to_right[y] == width }

  widths_before(@rows.to_left[..row_room], @rows.to_right[..row_room], width, edit @before)
  widths_after(@rows.to_left[..row_room], @rows.to_right[..row_room], width, edit @after)
  across = cheapest_cut(
    scan,
    Lines {
      area,
      is_transposed: false,
      first_reach: @rows.to_right[0],
      last_reach: @rows.to_right[height - 1],
      before: @before,
      after: @after,
      gaps: @gaps,
    },
    edit @drawn,
  )

  @gaps.clear()
  find_clear_columns(scan, area, edit @gaps)
  measure_columns(@rows, area, edit @starting, edit @ending)
  widths_before(
    @starting.to_left[..column_room],
    @starting.to_right[..column_room],
    height,
    edit @before,
  )
  widths_after(
    @ending.to_left[1..column_room + 1],
    @ending.to_right[1..column_room + 1],
    height,
    edit @after,
  )
  down = cheapest_cut(
    scan,
    Lines {
      area: area.transposed(),
      is_transposed: true,
      first_reach: @starting.to_right[0],
      last_reach: @ending.to_right[width],
      before: @before,
      after: @after,
      gaps: @gaps,
    },
    edit @drawn,
  )

  better(across, down)
}

inline fn Reaches.reset(edit self, lines: Edge) {
  claim @has_lines(lines, 0)

  size = lines.round_up(lanes) + lanes
  @to_left.grow_to(size, 0)
  @to_right.grow_to(size, 0)
  edit to_left = @to_left[..size]
  edit to_right = @to_right[..size]
  for group in 0..size / lanes {
    at = group * lanes
    for k in 0..lanes { to_left[at + k] = 0 }
    for k in 0..lanes { to_right[at + k] = 0 }
  }
}

// Where a strip starts, from the area's left edge.
type Offset = Int where -strip_width < it <= max_side

// Returns whether any row is clear.
inline fn measure_rows(scan: Scan, area: Area, edit rows: Reaches) -> Bool {
  proved require area.is_within(scan.whole()), not area.is_empty()
  claim rows.has_lines(area.height(), area.width()) and rows.take_in(scan, area, area.height())

  rows.reset(area.height())
  var least = [1; band_height], y: Size = area.top
  while y < area.bottom {
    invariant rows.has_lines(area.height(), area.width())
      and rows.take_in(scan, area, min(y, area.bottom) - area.top)

    (to_left, to_right) = measure_band(scan, area, y)
    for k in 0..band_height {
      least[k] = if k < area.bottom - y { min(least[k], to_right[k]) } else { least[k] }
    }

    // No bit is masked off. The mask only spares a guard on each lane.
    at = y - area.top
    edit lefts = rows.to_left[at..at + band_height]
    edit rights = rows.to_right[at..at + band_height]
    for k in 0..band_height { lefts[k] = Reach(to_left[k] & max_side) }
    for k in 0..band_height { rights[k] = Reach(to_right[k] & max_side) }
    y += band_height
  }

  var lowest = 1
  for k in 0..band_height { lowest = min(lowest, least[k]) }
  lowest == 0
}

type Band = [Int; band_height]

// Returns the `to_left` and `to_right` of the rows from `y` on.
inline fn measure_band(scan: Scan, area: Area, y: Edge) -> (Band, Band) {
  proved require area.is_within(scan.whole()), not area.is_empty(), y < area.bottom
  claim every k in 0..band_height {
    0 <= min(result.0[k], result.1[k])
      and max(result.0[k], result.1[k]) <= if y + k < area.bottom { area.width() } else { 0 }
  }

  claim every k in 0..min(band_height, area.bottom - y) {
    every x in area.left..area.right {
      if scan.is_visible(x, y + k) { area.right - result.0[k] <= x < area.left + result.1[k] }
    }
  }

  // Each row's first and last masks that have a visible pixel, and where their strips start.
  var firsts = [u64(0); band_height], first_xs: [Offset; band_height] = [0; band_height]
  var lasts = [u64(0); band_height], last_xs: [Offset; band_height] = [0; band_height]
  for strip in area.left / strip_width..(area.right - 1) / strip_width + 1 {
    invariant every k in 0..band_height {
      are_inside(
        firsts[k],
        first_xs[k],
        lasts[k],
        last_xs[k],
        min(area.right, strip * strip_width) - area.left,
      )
    }

    invariant every k in 0..min(band_height, area.bottom - y) {
      every column in area.left..min(area.right, strip * strip_width) {
        if scan.is_visible(column, y + k) {
          is_between(column - area.left, firsts[k], first_xs[k], lasts[k], last_xs[k])
        }
      }
    }

    x = strip * strip_width - area.left
    inside = columns_mask(-x, area.width() - x)
    band = scan.visible_band(strip, y)
    prove every k in 0..band_height {
      if (band[k] & inside) != 0 {
        are_inside(band[k] & inside, x, band[k] & inside, x, min(area.width(), x + strip_width))
      }
    } by {
      ends_of_mask(band[k] & inside)
    }

    prove every k in 0..min(band_height, area.bottom - y) {
      every column in max(area.left, strip * strip_width)..min(
        area.right,
        (strip + 1) * strip_width,
      ) {
        if scan.is_visible(column, y + k) {
          is_between(column - area.left, band[k] & inside, x, band[k] & inside, x)
        }
      }
    } by {
      prove has_bit(band[k] & inside, column - strip * strip_width)
      ends_of_mask(band[k] & inside)
    }

    for k in 0..band_height {
      row = band[k] & inside
      first_xs[k] = if firsts[k] == 0 { x } else { first_xs[k] }
      firsts[k] = if firsts[k] == 0 { row } else { firsts[k] }
      last_xs[k] = if row != 0 { x } else { last_xs[k] }
      lasts[k] = if row != 0 { row } else { lasts[k] }
    }
  }

  var to_left = [0; band_height], to_right = [0; band_height]
  for k in 0..band_height {
    is_inside = k < area.bottom - y
    left = first_xs[k] + firsts[k].trailing_zeros()
    right = last_xs[k] + (strip_width - lasts[k].leading_zeros())
    to_left[k] = if is_inside & (lasts[k] != 0) { area.width() - left } else { 0 }
    to_right[k] = if is_inside & (lasts[k] != 0) { right } else { 0 }
  }

  (to_left, to_right)
}

// The columns before a cut reach as far up and down as the rows that start in them. So a column
// needs only the first and last of those, and of the rows that end in it. `ending` is numbered from
// 1, and clear rows go to a spare column in each.
inline fn measure_columns(rows: Reaches, area: Area, edit starting: Reaches, edit ending: Reaches) {
  proved require not area.is_empty(), rows.has_lines(area.height(), area.width())
  proved require any y in 0..area.height() { rows.to_left[y] == area.width() }
  proved require any y in 0..area.height() { rows.to_right[y] == area.width() }
  claim starting.has_columns(area.width(), area.height()) and starting.meet(0, area.height())
  claim ending.has_columns(area.width(), area.height()) and ending.meet(area.width(), area.height())

  (width, height) = (area.width(), area.height())
  starting.reset(width)
  ending.reset(width)
  note_outer_rows(
    rows.to_left[..height],
    rows.to_right[..height],
    edit starting.to_left[..width + 1],
    edit starting.to_right[..width + 1],
    edit ending.to_left[..width + 1],
    edit ending.to_right[..width + 1],
  )
}

inline fn note_outer_rows(
  to_left: [Reach],
  to_right: [Reach],
  edit starting_up: [Reach],
  edit starting_down: [Reach],
  edit ending_up: [Reach],
  edit ending_down: [Reach],
) {
  spec last = starting_up.size - 1
  spec count = to_left.size
  proved require to_right.size == count, count <= max_side
  proved require starting_down.size == last + 1,
    ending_up.size == last + 1,
    ending_down.size == last + 1
  proved require every y in 0..count { to_left[y] <= last and to_right[y] <= last }
  proved require are_at_most(starting_up, count),
    are_at_most(starting_down, count),
    are_at_most(ending_up, count),
    are_at_most(ending_down, count)
  claim are_at_most(starting_up, count)
    and are_at_most(starting_down, count)
    and are_at_most(ending_up, count)
    and are_at_most(ending_down, count)
  claim every y in 0..count {
    starting_down[last - to_left[y]] > y
      and ending_down[to_right[y]] > y
      and starting_up[last - to_left[y]] >= count - y
      and ending_up[to_right[y]] >= count - y
  }

  (width, height) = (starting_up.size - 1, Reach(to_left.size))
  for y in 0..to_left.size {
    invariant every done in 0..y {
      starting_down[width - to_left[done]] > done and ending_down[to_right[done]] > done
    }

    starting_down[width - to_left[y]] = Reach(y + 1)
    ending_down[to_right[y]] = Reach(y + 1)
  }

  for y in reverse 0..to_left.size {
    starting_up[width - to_left[y]] = height - Reach(y)
    ending_up[to_right[y]] = height - Reach(y)
  }
}

fn find_clear_rows(to_right: [Reach], edit gaps: List<Gap>) {
  proved require to_right.size > 0 and to_right[0] > 0 and to_right[to_right.size - 1] > 0,
    gaps.is_empty()
  claim are_gaps(gaps, to_right.size)

  for y, reach in to_right {
    if reach == 0 { add_gap(edit gaps, y, y + 1) }
  }
}

inline fn find_clear_columns(scan: Scan, area: Area, edit gaps: List<Gap>) {
  proved require area.is_within(scan.whole()), is_trimmed(area, scan), gaps.is_empty()
  claim are_gaps(gaps, area.width())

  for strip in area.left / strip_width..(area.right - 1) / strip_width + 1 {
    invariant are_gaps(gaps, area.width())

    x = strip * strip_width - area.left
    var clear = ~scan.merged_rows(strip, area.top, area.bottom) & columns_mask(-x, area.width() - x)
    while clear != 0 {
      invariant every j in 0..strip_width {
        if has_bit(clear, j) { 0 < x + j < area.width() - 1 }
      }

      start = clear.trailing_zeros()
      clear = past_first_run(clear)
      add_gap(edit gaps, x + start, x + clear.trailing_zeros())
      clear = masks.clear_first_set_bit(clear)
    }
  }
}

// The carry clears the lowest run of bits, and marks its end.
inline fn past_first_run(mask: u64) -> u64 {
  proved require mask != 0
  claim mask.trailing_zeros() < result.trailing_zeros()
    and has_bit(mask, result.trailing_zeros() - 1) by bits
  claim every j in 0..strip_width {
    if has_bit(masks.clear_first_set_bit(result), j) { has_bit(mask, j) }
  } by bits

  mask +% (mask & (0 -% mask))
}

fn add_gap(edit gaps: List<Gap>, start: Int, end: Int) {
  claim every count: Int {
    if are_gaps(old gaps, count) and 1 <= start <= end < count { are_gaps(gaps, count) }
  }

  if edit gaps.last() is some(last) and last.end == start {
    last.end = end
  } else {
    gaps.push(Gap { start, end })
  }
}

type Lanes = [Reach; lanes]

inline fn lanes_at(values: [Reach], at: Size) -> Lanes {
  require at + lanes <= values.size
  claim every k in 0..lanes { result[k] == values[at + k] }

  var loaded = [Reach(0); lanes]
  for k in 0..lanes { loaded[k] = values[at + k] }
  loaded
}

// Each lane gets the greatest of those up to it if `step` is -1, or from it on if `step` is 1.
inline fn running_max(values: Lanes, step: Int, carried: Lanes) -> Lanes {
  spec carry = carried[if step < 0 { lanes - 1 } else { 0 }]
  proved require step is -1 | 1
  claim every k in 0..lanes {
    result[k] >= values[k] and (result[k] == carry or is_from_side(result[k], values, k, step))
  }

  var a = values, b = values
  for k in 0..lanes { b[k] = max(a[k], a[(k + step).clamp(0, lanes - 1)]) }
  for k in 0..lanes { a[k] = max(b[k], b[(k + 2 * step).clamp(0, lanes - 1)]) }
  for k in 0..lanes { b[k] = max(a[k], a[(k + 4 * step).clamp(0, lanes - 1)]) }
  for k in 0..lanes { a[k] = max(b[k], b[(k + 8 * step).clamp(0, lanes - 1)]) }
  for k in 0..lanes {
    b[k] = max(a[k], carried[if step < 0 { lanes - 1 } else { 0 }])
  }

  b
}

inline fn widths_before(to_left: [Reach], to_right: [Reach], width: Int, edit widths: [i32]) {
  require to_left.size == to_right.size, to_left.size <= widths.size
  proved require 0 < width <= max_side,
    to_left.size > 0,
    to_left.size % lanes == 0,
    are_at_most(to_left, width),
    are_at_most(to_right, width)
  claim are_widths(widths, to_left.size, width) and widths[0] == to_left[0] - width + to_right[0]

  var left = [Reach(0); lanes], right = [Reach(0); lanes]
  whole = Reach(width)
  for group in 0..to_left.size / lanes {
    invariant every k in 0..lanes {
      max(left[k], right[k]) <= if group == 0 { 0 } else { width }
    }

    invariant group == 0 or widths[0] == to_left[0] - width + to_right[0]

    at = group * lanes
    left = running_max(lanes_at(to_left, at), -1, left)
    right = running_max(lanes_at(to_right, at), -1, right)
    for k in 0..lanes { widths[at + k] = left[k] - whole + right[k] }
  }
}

inline fn widths_after(to_left: [Reach], to_right: [Reach], width: Int, edit widths: [i32]) {
  require to_left.size == to_right.size, to_left.size <= widths.size
  proved require 0 < width <= max_side,
    to_left.size % lanes == 0,
    are_at_most(to_left, width),
    are_at_most(to_right, width)
  claim are_widths(widths, to_left.size, width)
  claim every i in 0..to_left.size {
    if is_last_line(to_left, to_right, i) { widths[i] == to_left[i] - width + to_right[i] }
  }

  var left = [Reach(0); lanes], right = [Reach(0); lanes]
  whole = Reach(width)
  for group in reverse 0..to_left.size / lanes {
    invariant every k in 0..lanes { left[k] <= width and right[k] <= width }
    invariant (left[0] == 0 and right[0] == 0)
      or not is_last_line(to_left, to_right, group * lanes - 1)

    at = group * lanes
    left = running_max(lanes_at(to_left, at), 1, left)
    right = running_max(lanes_at(to_right, at), 1, right)
    for k in 0..lanes { widths[at + k] = left[k] - whole + right[k] }
  }
}

// An area's rows, or its columns as the rows of the transposed area. The reaches are the `to_right`
// of its first and last lines.
data Lines {
  area: Area,
  is_transposed: Bool,
  first_reach: Reach,
  last_reach: Reach,
  before: [i32],
  after: [i32],
  gaps: [Gap],
}

// The cut before line `at`, and what its two parts cost.
data Cut { at: Int, cost: Int }

// Of cuts that cost the same, the one nearest the middle is best. Otherwise a regular pattern would
// be peeled a row at a time, in quadratic time.
inline fn Cut.keep_cheaper(edit self, other: Cut, count: Int) {
  claim self == old self or self == other

  if (other.cost, rank(other.at, count)) < (@cost, rank(@at, count)) { self = other }
}

// Grows with the distance from the middle. Of two at the same distance, the first is less.
inline fn rank(at: Int, count: Int) -> Int { max(2 * count - 4 * at, 4 * at - 2 * count + 1) }

inline fn cheapest_cut(scan: Scan, lines: Lines, edit drawn: [Int]) -> Offer? {
  proved require lines.are_in(scan), drawn.size >= lines.area.height() + lanes
  claim if result is some(offer) { offer.split.fits(lines.upright(lines.area)) }

  (area, count) = (lines.area, lines.area.height())
  if count == 1 { return none }
  var best =
    cheapest_blended_cut(lines.before, lines.after, count, edit drawn, proof_only(area.width()))

  // That overprices the few cuts that leave a solid part, or that fall in a gap.
  (solid_end, solid_start) = (lines.solid_lines(scan, true), count - lines.solid_lines(scan, false))
  for at in 1..solid_end + 1 {
    best.keep_cheaper(Cut { at, cost: lines.cost(at, at, solid_end, solid_start) }, count)
  }

  for at in solid_start..count {
    best.keep_cheaper(Cut { at, cost: lines.cost(at, at, solid_end, solid_start) }, count)
  }

  for gap in lines.gaps {
    invariant best.is_among(count)

    cost = lines.cost(gap.start, gap.end, solid_end, solid_start)
    best.keep_cheaper(Cut { at: (count / 2).clamp(gap.start, gap.end), cost }, count)
  }

  saving = blended_pixel_cost * area.pixels() - best.cost
  if saving == 0 { return none }
  core = lines.upright(Area { ..area, bottom: area.top + best.at })
  Offer { split: Split { core, corners: Corners {} }, saving, added: 1 }
}

// Prices every cut as if both its parts were blended, and reached right up to it.
simd fn cheapest_blended_cut(
  before: [i32],
  after: [i32],
  count: Edge,
  edit drawn: [Int],
  width: ProofOnly<Int>,
) -> Cut {
  require before.size >= count + lanes, after.size >= count + lanes, drawn.size >= count + lanes
  proved require count > 1,
    count * width <= max_pixels,
    are_widths(before, count, width),
    are_widths(after, count, width)
  claim result.is_among(count)

  var least = [Int.max_value(); wide_lanes], first: Size = 1
  while first < count {
    invariant first % lanes == 1 and first < count + lanes and are_prices(least, first)

    for half in 0..2 {
      start = first + half * wide_lanes
      for k in 0..wide_lanes {
        // Lanes beyond the last cut stay at `count`, and never win.
        at = min(start + k, count)
        sum = Int(i32(at)) * before[start + k - 1] + Int(i32(count - at)) * after[start + k]
        prove at == count or -count * width <= sum <= count * width
        drawn[start + k] = if at < count { sum } else { Int.max_value() }
        least[k] = min(least[k], if at < count { sum } else { Int.max_value() })
      }
    }

    first += lanes
  }

  var pixels = Int.max_value(), best = 0
  for k in 0..wide_lanes { pixels = min(pixels, least[k]) }
  for start in 1..count by lanes {
    var ties = masks.bitmask_x16(k => drawn[start + k] == pixels)
    while ties != 0 {
      at = start + ties.trailing_zeros()
      ties &= ties - 1
      if rank(at, count) < rank(best, count) { best = at }
    }
  }

  Cut { at: best, cost: blended_pixel_cost * pixels }
}

// What it costs to draw the lines before `end` as one rectangle, and those from `start` as another.
inline fn Lines.cost(self, end: Int, start: Int, solid_end: Int, solid_start: Int) -> Int {
  spec count = @area.height()
  spec width = @area.width()
  proved require 1 <= end <= start < count,
    count * width <= max_pixels,
    are_widths(@before, count, width),
    are_widths(@after, count, width)
  claim -4 * max_pixels <= result <= 4 * max_pixels

  pixel_cost(end <= solid_end) * end * @before[end - 1]
    + pixel_cost(start >= solid_start) * (@area.height() - start) * @after[start]
}

// Returns how many of the first lines, or of the last, make a solid rectangle.
inline fn Lines.solid_lines(self, scan: Scan, are_first: Bool) -> Int {
  proved require @are_in(scan), @area.height() > 1
  claim 0 <= result < @area.height()

  if not scan.is_solid(@end_box(1, are_first)) { return 0 }
  @more_solid_lines(scan, are_first)
}

fn Lines.more_solid_lines(self, scan: Scan, are_first: Bool) -> Int {
  proved require @are_in(scan), @area.height() > 1
  claim 0 <= result < @area.height()

  count = @area.height()
  var solid = 1, most = 1
  if are_first {
    while most + 1 < count and @before[most] == @before[0] { most += 1 }
  } else {
    while most + 1 < count and @after[count - 1 - most] == @after[count - 1] { most += 1 }
  }

  while solid < most {
    invariant 1 <= solid <= most < count

    middle = (solid + most + 1) / 2
    if scan.is_solid(@end_box(middle, are_first)) { solid = middle } else { most = middle - 1 }
  }

  solid
}

// The box around the first line or the last, stretched over `count` lines.
inline fn Lines.end_box(self, count: Int, is_first: Bool) -> Area {
  right = @area.left + if is_first { @first_reach } else { @last_reach }
  left = right - if is_first { @before[0] } else { @after[@area.height() - 1] }
  top = if is_first { @area.top } else { @area.bottom - count }
  @upright(Area { left, top, right, bottom: top + count })
}

inline fn Lines.upright(self, area: Area) -> Area {
  if @is_transposed { area.transposed() } else { area }
}
