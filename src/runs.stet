// Finds the runs along each row of a picture, by comparing 64 pixels at a time.
import masks
import ./area { Area, nowhere }
import ./picture { Edge, Opacity, Picture, opacity_of }

const block_size = 64

// The pixels of one row from `left` up to, but not including, `right`.
pub data Run { left: u32, right: u32, opacity: Opacity }

// A picture and its runs. All rows share one list, and `row_starts` has the index of each row's
// first run, followed by the list's size.
pub type Scan { pub readonly picture: Picture, runs: List<Run>, row_starts: List<Size> }

pub simd fn Scan.new(take picture: Picture) -> Scan {
  var runs = List<Run>(), row_starts: List<Size> = [0]
  for y in 0..picture.height {
    add_row(edit runs, picture.alpha[y * picture.width..], picture.width)
    row_starts.push(runs.size)
  }

  Scan { picture, runs, row_starts }
}

pub fn Scan.row(self, y: Int) -> [Run] { @runs[@row_starts[y]..@row_starts[y + 1]] }

pub fn Scan.whole(self) -> Area {
  Area { left: 0, top: 0, right: @picture.width, bottom: @picture.height }
}

// Returns the runs of row `y` that end to the right of column `x`.
pub fn Scan.row_from(self, x: Edge, y: Int) -> [Run] {
  row = @row(y)
  row[row.partition_point(run => run.right <= x)..]
}

// Merges the visible runs inside `area` into the smallest box that has them all.
pub fn Scan.visible_bounds(self, area: Area) -> Area {
  var bounds = nowhere
  if area.is_empty() { return bounds }
  for y in area.top..area.bottom {
    for run in @row_from(area.left, y) {
      if run.left >= area.right { break }
      if run.opacity != :clear { bounds = bounds.union(run.clipped(area, y)) }
    }
  }

  bounds
}

pub fn Scan.is_solid(self, area: Area) -> Bool {
  for y in area.top..area.bottom {
    run = @row_from(area.left, y)[0]
    if run.opacity != :solid or run.right < area.right { return false }
  }

  true
}

// Returns the part of this run, which is in row `y`, that's inside `area`.
pub fn Run.clipped(self, area: Area, y: Int) -> Area {
  Area {
    left: max(Int(@left), area.left),
    top: y,
    right: min(Int(@right), area.right),
    bottom: y + 1,
  }
}

// Adds the runs of the first `width` pixels of `alpha`. The later rows are passed too, so that a
// row's last block can be loaded whole, and narrow sprites get the vector code as well.
inline fn add_row(edit runs: List<Run>, alpha: [u8], width: Edge) {
  require 1 <= width <= alpha.size

  var left: Edge = 0, at: Size = 0
  while at < width {
    var changes = changes_from(alpha, at)
    while changes != 0 {
      right = at + masks.first_set_bit(changes) + 1
      if right >= width { break }
      runs.push(Run { left: u32(left), right: u32(right), opacity: opacity_of(alpha[left]) })
      left = right
      changes = masks.clear_first_set_bit(changes)
    }

    at += block_size
  }

  runs.push(Run { left: u32(left), right: u32(width), opacity: opacity_of(alpha[left]) })
}

// Returns a mask in which bit k is set if a run ends between pixel `at + k` and the next one.
inline fn changes_from(alpha: [u8], at: Size) -> u64 {
  if at + block_size < alpha.size {
    masks.bitmask_x64(k => differ(alpha[at + k], alpha[at + k + 1]))
  } else {
    masks.bitmask_x64(k => at + k + 1 < alpha.size and differ(alpha[at + k], alpha[at + k + 1]))
  }
}

// Whether two pixels belong to different runs, worked out with no branch.
inline fn differ(a: u8, b: u8) -> Bool { ((a == 0) != (b == 0)) | ((a == 255) != (b == 255)) }
