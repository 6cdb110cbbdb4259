// Finds the runs along each row of a picture, by comparing 64 pixels at a time.
import masks
import ./area { Area, nowhere }
import ./picture { Edge, Opacity, Picture, max_side, opacity_of }

part proofs/runs

// A picture is cut into upright strips, and a mask has a bit for each pixel in one row of a strip.
pub const strip_width = 64

// How many rows' masks fill a vector.
pub const band_height = 8

// The pixels of one row from `left` up to, but not including, `right`.
pub data Run { left: u32, right: u32, opacity: Opacity }

// A picture and its runs. All rows share one list, and `row_starts` has the index of each row's
// first run, followed by the list's size. The masks of one strip are together, from the top down.
pub type Scan {
  pub readonly picture: Picture,
  runs: List<Run>,
  row_starts: List<Size>,
  pub readonly visible: List<u64>,
  pub readonly solid: List<u64>,
}
  claim @row_starts.size == @picture.height + 1
  claim every y in 0..@picture.height {
    is_row(@runs, @row_starts[y], @row_starts[y + 1], @picture, y)
  }

// Whether `runs[from..to]` are what a pixel-by-pixel scan of row `y` finds. Only one list of runs
// can be that.
spec fn is_row(runs: [Run], from: Int, to: Int, picture: Picture, y: Int) -> Bool {
  from < to and is_start_of_row(runs, from, to, picture, y) and runs[to - 1].right == picture.width
}

spec fn is_start_of_row(runs: [Run], from: Int, to: Int, picture: Picture, y: Int) -> Bool {
  are_adjoining(runs, from, to, picture, y) and (from == to or runs[from].left == 0)
}

// Each run matches its pixels, starts where the last ended, and has another opacity.
spec fn are_adjoining(runs: [Run], from: Int, to: Int, picture: Picture, y: Int) -> Bool {
  0 <= from <= to <= runs.size
    and (every i in from..to { runs[i].matches(picture, y) })
    and (every i in from + 1..to {
      runs[i].left == runs[i - 1].right and runs[i].opacity != runs[i - 1].opacity
    })
}

spec fn Run.matches(self, picture: Picture, y: Int) -> Bool {
  @left < @right <= picture.width
    and every x in Int(@left)..Int(@right) { picture.opacity_at(x, y) == @opacity }
}

pub simd fn Scan.new(take picture: Picture) -> Scan {
  claim result.picture == old picture

  var runs = List<Run>(), row_starts: List<Size> = [0]
  for y in 0..picture.height {
    invariant row_starts.size == y + 1 and row_starts[y] == runs.size

    add_row(edit runs, picture, y)
    row_starts.push(runs.size)
  }

  // The spare masks at the end let the last strip's last band be loaded whole.
  size = picture.width.ceil_div(strip_width) * picture.height + band_height
  var visible = List.filled(size, u64(0)), solid = List.filled(size, u64(0))
  for y in 0..picture.height {
    alpha = picture.alpha[y * picture.width..]
    for x in 0..picture.width by strip_width {
      (at, inside) = (x / strip_width * picture.height + y, columns_mask(0, picture.width - x))
      if x + strip_width <= alpha.size {
        visible[at] = masks.bitmask_x64(k => alpha[x + k] != 0) & inside
        solid[at] = masks.bitmask_x64(k => alpha[x + k] == 255) & inside
      } else {
        visible[at] = masks.bitmask_x64(k => x + k < alpha.size and alpha[x + k] != 0) & inside
        solid[at] = masks.bitmask_x64(k => x + k < alpha.size and alpha[x + k] == 255) & inside
      }
    }
  }

  Scan { picture, runs, row_starts, visible, solid }
}

inline fn add_row(edit runs: List<Run>, picture: Picture, y: Edge) {
  require y < picture.height
  claim is_row(runs, old runs.size, runs.size, picture, y)
  claim every i in 0..old runs.size { runs[i] == (old runs)[i] }

  // This has the later rows too, so that a row's last block can be loaded whole, and narrow sprites
  // get the vector code as well.
  alpha = picture.alpha[y * picture.width..]
  width = picture.width
  spec first = runs.size
  prove alpha.size >= width
  prove every x in 0..width { picture.opacity_at(x, y) == opacity_of(alpha[x]) }

  var left: Edge = 0, at: Size = 0
  while at < width {
    invariant left <= at and left < width
    invariant is_open_at(runs, first, left, picture, y)
    invariant every x in left..min(at + 1, width) {
      picture.opacity_at(x, y) == picture.opacity_at(left, y)
    }

    var changes = changes_from(alpha, at)
    while changes != 0 {
      invariant left <= at + strip_width and left < width
      invariant is_open_at(runs, first, left, picture, y)
      invariant every k in 0..strip_width {
        has_bit(changes, k) == (at + k >= left and ends_run(alpha, at + k))
      }

      right = at + masks.first_set_bit(changes) + 1
      if right >= width { break }
      proof stays_the_same(alpha, max(left, at), right)
      run = Run { left: u32(left), right: u32(right), opacity: opacity_of(alpha[left]) }
      prove run.matches(picture, y)
      runs.push(run)
      left = right
      changes = masks.clear_first_set_bit(changes)
    }

    spec end = min(at + strip_width + 1, width)
    proof stays_the_same(alpha, max(left, at), end)
    at += strip_width
  }

  runs.push(Run { left: u32(left), right: u32(width), opacity: opacity_of(alpha[left]) })
}

// Returns a mask in which bit k is set if a run ends between pixel `at + k` and the next one.
inline fn changes_from(alpha: [u8], at: Size) -> u64 {
  claim every k in 0..strip_width { has_bit(result, k) == ends_run(alpha, at + k) }

  if at + strip_width < alpha.size {
    masks.bitmask_x64(k => differ(alpha[at + k], alpha[at + k + 1]))
  } else {
    masks.bitmask_x64(k => at + k + 1 < alpha.size and differ(alpha[at + k], alpha[at + k + 1]))
  }
}

// Whether two pixels belong to different runs, worked out with no branch.
inline fn differ(a: u8, b: u8) -> Bool { ((a == 0) != (b == 0)) | ((a == 255) != (b == 255)) }

pub fn Scan.row(self, y: Int) -> [Run] {
  require 0 <= y < @picture.height
  claim is_row(result, 0, result.size, @picture, y)

  @runs[@row_starts[y]..@row_starts[y + 1]]
}

pub fn Scan.whole(self) -> Area {
  Area { left: 0, top: 0, right: @picture.width, bottom: @picture.height }
}

// Returns the runs of row `y` that end to the right of column `x`.
pub fn Scan.row_from(self, x: Edge, y: Int) -> [Run] {
  require x < @picture.width, 0 <= y < @picture.height
  claim result.size > 0 and result[0].left <= x < result[0].right
  claim are_adjoining(result, 0, result.size, @picture, y)
  claim result[result.size - 1].right == @picture.width

  row = @row(y)
  row[row.partition_point(run => run.right <= x)..]
}

// Returns a mask of a strip's columns from `left` up to `right`, which may be beyond its edges.
pub inline fn columns_mask(left: Int, right: Int) -> u64 {
  require left < strip_width, right > 0

  (u64.max_value() <<% max(left, 0)) & (u64.max_value() >> (strip_width - min(right, strip_width)))
}

// The masks of a strip's rows from `y` on. Those below the picture's last row mean nothing.
pub inline fn Scan.visible_band(self, strip: Int, y: Int) -> [u64] {
  at = strip * @picture.height + y
  @visible[at..at + band_height]
}

// Returns a mask of the strip's columns that have a visible pixel between `top` and `bottom`.
pub inline fn Scan.merged_rows(self, strip: Int, top: Edge, bottom: Edge) -> u64 {
  var merged = [u64(0); band_height]
  for y in top..bottom by band_height {
    band = @visible_band(strip, y)
    for k in 0..band_height {
      merged[k] |= if k < bottom - y { band[k] } else { 0 }
    }
  }

  var columns: u64 = 0
  for k in 0..band_height { columns |= merged[k] }
  columns
}

// Merges the visible runs inside `area` into the smallest box that has them all.
pub simd fn Scan.visible_bounds(self, area: Area) -> Area {
  require area.is_within(@whole())
  tested claim result.is_within(area)
  tested claim keeps_visible(result, area, @picture)

  if area.is_empty() { return nowhere }
  var left: Int = max_side, right = 0
  var tops = [Int(max_side); band_height], lasts = [-1; band_height]
  for strip in area.left / strip_width..area.right.ceil_div(strip_width) {
    x = strip * strip_width
    inside = columns_mask(area.left - x, area.right - x)
    start = strip * @picture.height
    var merged = [u64(0); band_height], ys = [0; band_height]
    for k in 0..band_height { ys[k] = area.top + k }
    for y in area.top..area.bottom by band_height {
      band = @visible[start + y..start + y + band_height]
      var rows = [u64(0); band_height]
      for k in 0..band_height {
        rows[k] = if ys[k] < area.bottom { band[k] & inside } else { 0 }
      }

      for k in 0..band_height {
        merged[k] |= rows[k]
        tops[k] = if rows[k] != 0 { min(tops[k], ys[k]) } else { tops[k] }
        lasts[k] = if rows[k] != 0 { max(lasts[k], ys[k]) } else { lasts[k] }
        ys[k] = ys[k] +% band_height
      }
    }

    var columns: u64 = 0
    for k in 0..band_height { columns |= merged[k] }
    if columns != 0 {
      left = min(left, x + columns.trailing_zeros())
      right = x + columns.bit_width()
    }
  }

  var top: Int = max_side, last = -1
  for k in 0..band_height { top = min(top, tops[k]) }
  for k in 0..band_height { last = max(last, lasts[k]) }
  Area { left, top, right, bottom: last + 1 }
}

// Whether `bounds` has every visible pixel of `area`.
pub spec fn keeps_visible(bounds: Area, area: Area, picture: Picture) -> Bool {
  every x: Int, y: Int {
    if area.has(x, y) and picture.opacity_at(x, y) != :clear { bounds.has(x, y) }
  }
}

pub inline fn Scan.is_solid(self, area: Area) -> Bool {
  require area.is_within(@whole()), not area.is_empty()
  tested claim if result { is_opaque(area, @picture) }

  // Most areas aren't, and one of their corners shows it.
  (@is_solid_at(area.left, area.top) & @is_solid_at(area.right - 1, area.bottom - 1))
    and @is_all_solid(area)
}

inline fn Scan.is_solid_at(self, x: Edge, y: Edge) -> Bool {
  ((@solid[x / strip_width * @picture.height + y] >> (x % strip_width)) & 1) != 0
}

simd fn Scan.is_all_solid(self, area: Area) -> Bool {
  for strip in area.left / strip_width..area.right.ceil_div(strip_width) {
    x = strip * strip_width
    inside = columns_mask(area.left - x, area.right - x)
    start = strip * @picture.height
    var missing = [u64(0); band_height]
    for y in area.top..area.bottom by band_height {
      band = @solid[start + y..start + y + band_height]
      for k in 0..band_height {
        missing[k] |= if k < area.bottom - y { ~band[k] } else { 0 }
      }
    }

    var columns: u64 = 0
    for k in 0..band_height { columns |= missing[k] }
    if (columns & inside) != 0 { return false }
  }

  true
}

pub spec fn is_opaque(area: Area, picture: Picture) -> Bool {
  every x: Int, y: Int {
    if area.has(x, y) { picture.opacity_at(x, y) == :solid }
  }
}

// Returns the part of this run, which is in row `y`, that's inside `area`.
pub fn Run.clipped(self, area: Area, y: Int) -> Area {
  Area {
    left: max(Int(@left), area.left),
    top: y,
    right: min(Int(@right), area.right),
    bottom: y + 1,
  }
}
