// Finds the runs along each row of a picture, by comparing 64 pixels at a time.
import masks
import ./area { Area, nowhere }
import ./picture { Edge, Opacity, Picture, opacity_of }

part proofs/runs

const block_size = 64

// The pixels of one row from `left` up to, but not including, `right`.
pub data Run { left: u32, right: u32, opacity: Opacity }

// A picture and its runs. All rows share one list, and `row_starts` has the index of each row's
// first run, followed by the list's size.
pub type Scan { pub readonly picture: Picture, runs: List<Run>, row_starts: List<Size> }
  claim @row_starts.size == @picture.height + 1
  claim every y in 0..@picture.height {
    is_row(@runs, @row_starts[y], @row_starts[y + 1], @picture, y)
  }

// Whether `runs[from..to]` are what a pixel-by-pixel scan of row `y` finds. Only one list of runs
// can be that.
spec fn is_row(runs: [Run], from: Int, to: Int, picture: Picture, y: Int) -> Bool {
  from < to and is_start_of_row(runs, from, to, picture, y) and runs[to - 1].right == picture.width
}

spec fn is_start_of_row(runs: [Run], from: Int, to: Int, picture: Picture, y: Int) -> Bool {
  are_adjoining(runs, from, to, picture, y) and (from == to or runs[from].left == 0)
}

// Each run matches its pixels, starts where the last ended, and has another opacity.
spec fn are_adjoining(runs: [Run], from: Int, to: Int, picture: Picture, y: Int) -> Bool {
  0 <= from <= to <= runs.size
    and (every i in from..to { runs[i].matches(picture, y) })
    and (every i in from + 1..to {
      runs[i].left == runs[i - 1].right and runs[i].opacity != runs[i - 1].opacity
    })
}

spec fn Run.matches(self, picture: Picture, y: Int) -> Bool {
  @left < @right <= picture.width
    and every x in Int(@left)..Int(@right) { picture.opacity_at(x, y) == @opacity }
}

pub simd fn Scan.new(take picture: Picture) -> Scan {
  claim result.picture == old picture

  var runs = List<Run>(), row_starts: List<Size> = [0]
  for y in 0..picture.height {
    invariant row_starts.size == y + 1 and row_starts[y] == runs.size

    add_row(edit runs, picture, y)
    row_starts.push(runs.size)
  }

  Scan { picture, runs, row_starts }
}

inline fn add_row(edit runs: List<Run>, picture: Picture, y: Edge) {
  require y < picture.height
  claim is_row(runs, old runs.size, runs.size, picture, y)
  claim every i in 0..old runs.size { runs[i] == (old runs)[i] }

  // This has the later rows too, so that a row's last block can be loaded whole, and narrow sprites
  // get the vector code as well.
  alpha = picture.alpha[y * picture.width..]
  width = picture.width
  spec first = runs.size
  prove alpha.size >= width
  prove every x in 0..width { picture.opacity_at(x, y) == opacity_of(alpha[x]) }

  var left: Edge = 0, at: Size = 0
  while at < width {
    invariant left <= at and left < width
    invariant is_open_at(runs, first, left, picture, y)
    invariant every x in left..min(at + 1, width) {
      picture.opacity_at(x, y) == picture.opacity_at(left, y)
    }

    var changes = changes_from(alpha, at)
    while changes != 0 {
      invariant left <= at + block_size and left < width
      invariant is_open_at(runs, first, left, picture, y)
      invariant every k in 0..block_size {
        has_bit(changes, k) == (at + k >= left and ends_run(alpha, at + k))
      }

      right = at + masks.first_set_bit(changes) + 1
      if right >= width { break }
      proof stays_the_same(alpha, max(left, at), right)
      run = Run { left: u32(left), right: u32(right), opacity: opacity_of(alpha[left]) }
      prove run.matches(picture, y)
      runs.push(run)
      left = right
      changes = masks.clear_first_set_bit(changes)
    }

    spec end = min(at + block_size + 1, width)
    proof stays_the_same(alpha, max(left, at), end)
    at += block_size
  }

  runs.push(Run { left: u32(left), right: u32(width), opacity: opacity_of(alpha[left]) })
}

// Returns a mask in which bit k is set if a run ends between pixel `at + k` and the next one.
inline fn changes_from(alpha: [u8], at: Size) -> u64 {
  claim every k in 0..block_size { has_bit(result, k) == ends_run(alpha, at + k) }

  if at + block_size < alpha.size {
    masks.bitmask_x64(k => differ(alpha[at + k], alpha[at + k + 1]))
  } else {
    masks.bitmask_x64(k => at + k + 1 < alpha.size and differ(alpha[at + k], alpha[at + k + 1]))
  }
}

// Whether two pixels belong to different runs, worked out with no branch.
inline fn differ(a: u8, b: u8) -> Bool { ((a == 0) != (b == 0)) | ((a == 255) != (b == 255)) }

pub fn Scan.row(self, y: Int) -> [Run] {
  require 0 <= y < @picture.height
  claim is_row(result, 0, result.size, @picture, y)

  @runs[@row_starts[y]..@row_starts[y + 1]]
}

pub fn Scan.whole(self) -> Area {
  Area { left: 0, top: 0, right: @picture.width, bottom: @picture.height }
}

// Returns the runs of row `y` that end to the right of column `x`.
pub fn Scan.row_from(self, x: Edge, y: Int) -> [Run] {
  require x < @picture.width, 0 <= y < @picture.height
  claim result.size > 0 and result[0].left <= x < result[0].right
  claim are_adjoining(result, 0, result.size, @picture, y)
  claim result[result.size - 1].right == @picture.width

  row = @row(y)
  row[row.partition_point(run => run.right <= x)..]
}

// Merges the visible runs inside `area` into the smallest box that has them all.
pub fn Scan.visible_bounds(self, area: Area) -> Area {
  require area.is_within(@whole())
  claim result.is_within(area)
  claim keeps_visible(result, area, @picture)

  var bounds = nowhere
  if area.is_empty() { return bounds }
  for y in area.top..area.bottom {
    invariant every x: Int, above: Int {
      if area.has(x, above) and above < y and @picture.opacity_at(x, above) != :clear {
        bounds.has(x, above)
      }
    }

    row = @row_from(area.left, y)
    spec before = bounds
    spec var done: Int = area.left
    for i, run in row {
      invariant bounds.is_within(area) and before.is_within(bounds)
      invariant if i == 0 { done == area.left } else { done == row[i - 1].right }
      invariant every x in area.left..min(done, area.right) {
        if @picture.opacity_at(x, y) != :clear { bounds.has(x, y) }
      }

      if run.left >= area.right { break }
      if run.opacity != :clear { bounds = bounds.union(run.clipped(area, y)) }
      spec done = run.right
    }
  }

  bounds
}

// Whether `bounds` has every visible pixel of `area`.
pub spec fn keeps_visible(bounds: Area, area: Area, picture: Picture) -> Bool {
  every x: Int, y: Int {
    if area.has(x, y) and picture.opacity_at(x, y) != :clear { bounds.has(x, y) }
  }
}

pub fn Scan.is_solid(self, area: Area) -> Bool {
  require area.is_within(@whole()), not area.is_empty()
  claim if result { is_opaque(area, @picture) }

  for y in area.top..area.bottom {
    run = @row_from(area.left, y)[0]
    if run.opacity != :solid or run.right < area.right { return false }
  }

  true
}

pub spec fn is_opaque(area: Area, picture: Picture) -> Bool {
  every x: Int, y: Int {
    if area.has(x, y) { picture.opacity_at(x, y) == :solid }
  }
}

// Returns the part of this run, which is in row `y`, that's inside `area`.
pub fn Run.clipped(self, area: Area, y: Int) -> Area {
  Area {
    left: max(Int(@left), area.left),
    top: y,
    right: min(Int(@right), area.right),
    bottom: y + 1,
  }
}
