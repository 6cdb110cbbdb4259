// Finds each row's clear, translucent and solid runs, which SPEC.md says have to agree with a plain
// pixel-by-pixel scan. `Scan.set_rows` claims that every pixel gets its own byte's opacity, and
// `Scan.row` claims to list just the runs of those opacities.
part of scans

// The pixels of one row from `left` up to, but not including, `right`.
pub data Run { left: u32, right: u32, opacity: Opacity }

pub fn Scan.new(picture: Picture) -> Scan {
  claim result.shows(picture)

  var scan = Scan.blank(picture.width, picture.height)
  scan.set_rows(0, picture.height, picture.alpha, picture.width)
  scan
}

// Scans the rows from `top` up to `bottom`, which start `stride` bytes apart in `alpha`. It's
// quicker with `strip_width` bytes to spare after the last, since a strip can then be loaded whole.
pub simd fn Scan.set_rows(edit self, top: Edge, bottom: Edge, alpha: [u8], stride: Size) {
  require top <= bottom <= @height
  require top == bottom or (bottom - top - 1) * stride + @width <= alpha.size
  claim @width == old @width and @height == old @height
  claim every x in 0..@width {
    every y in 0..@height {
      @opacity_at(x, y)
        == if top <= y < bottom {
          opacity_of(alpha[(y - top) * stride + x])
        } else {
          (old self).opacity_at(x, y)
        }
    }
  }

  for strip in 0..(@width + strip_width - 1) / strip_width {
    invariant is_tidy(@visible, @solid, @width, @height)
    invariant every x in 0..@width {
      every y in 0..@height {
        @opacity_at(x, y)
          == if x < strip * strip_width and top <= y < bottom {
            opacity_of(alpha[(y - top) * stride + x])
          } else {
            (old self).opacity_at(x, y)
          }
      }
    }

    (left, start) = (strip * strip_width, strip * @height)
    scan_strip(
      alpha,
      left,
      min(@width - left, strip_width),
      stride,
      edit @visible[start + top..start + bottom],
      edit @solid[start + top..start + bottom],
    )
  }
}

// Fills in one strip's masks, for `width` pixels from column `left` of each row.
inline fn scan_strip(
  alpha: [u8],
  left: Size,
  width: Int,
  stride: Size,
  edit visible: [u64],
  edit solid: [u64],
) {
  require 0 < width <= strip_width, solid.size == visible.size
  claim every y in 0..visible.size {
    are_masks(visible[y], solid[y], alpha, y * stride + left, width)
  }

  claim every y in 0..visible.size { are_tidy(visible[y], solid[y], width) }

  inside = columns_mask(0, width)
  var at: Int = left
  for y in 0..visible.size {
    invariant at == y * stride + left

    if at + strip_width <= alpha.size {
      visible[y] = masks.bitmask_x64(k => alpha[at + k] != 0) & inside
      solid[y] = masks.bitmask_x64(k => alpha[at + k] == 255) & inside
    } else {
      (visible[y], solid[y]) = last_masks(alpha, at, width)
    }

    at += stride
  }
}

// For a strip that is too near the end of `alpha` to be loaded whole.
fn last_masks(alpha: [u8], at: Size, width: Int) -> (u64, u64) {
  require at + width <= alpha.size
  claim are_masks(result.0, result.1, alpha, at, min(width, strip_width))
  claim are_tidy(result.0, result.1, width)

  (
    masks.bitmask_x64(k => k < width and alpha[at + k] != 0),
    masks.bitmask_x64(k => k < width and alpha[at + k] == 255),
  )
}

// Lists the runs of row `y`, from left to right.
pub fn Scan.row(self, y: Int) -> List<Run> {
  require 0 <= y < @height
  claim is_row(result, self, y)

  var runs = List<Run>(), left: Edge = 0, opacity = @opacity_in(0, y)
  for strip in 0..(@width + strip_width - 1) / strip_width {
    invariant left < @width and left < max(strip * strip_width, 1)
    invariant opacity == @opacity_at(left, y) and is_open_at(runs, left, self, y)
    invariant every i in left..min(strip * strip_width, @width) { @opacity_at(i, y) == opacity }

    x = strip * strip_width
    var starts = @run_starts(strip, y, opacity)
    while starts != 0 {
      invariant opacity == @opacity_at(left, y) and is_open_at(runs, left, self, y)
      invariant every k in 0..strip_width {
        has_bit(starts, k)
          == (left < x + k < @width and @opacity_at(x + k, y) != @opacity_at(x + k - 1, y))
      }

      right = x + masks.first_set_bit(starts)
      proof stays_the_same(self, y, max(left, x - 1), right)
      runs.push(Run { left: u32(left), right: u32(right), opacity })
      (left, opacity) = (right, @opacity_in(right, y))
      starts = masks.clear_first_set_bit(starts)
    }

    proof stays_the_same(self, y, max(left, x - 1), min(x + strip_width, @width))
  }

  runs.push(Run { left: u32(left), right: u32(@width), opacity })
  runs
}

// Returns a mask of the strip's pixels in row `y` that differ from the one to their left, where
// `before` is the opacity left of the first.
fn Scan.run_starts(self, strip: Int, y: Int, before: Opacity) -> u64 {
  require 0 <= strip, strip * strip_width < @width, 0 <= y < @height
  claim every k in 0..strip_width {
    has_bit(result, k)
      == (strip * strip_width + k < @width
        and @opacity_at(strip * strip_width + k, y)
          != if k == 0 { before } else { @opacity_at(strip * strip_width + k - 1, y) })
  }

  visible = @visible[strip * @height + y]
  solid = @solid[strip * @height + y] & visible
  (changes(visible, before != :clear) | changes(solid, before == :solid))
    & columns_mask(0, @width - strip * strip_width)
}

// Returns the bits that differ from the one below them, where `before` is below the lowest.
fn changes(mask: u64, before: Bool) -> u64 {
  claim every k in 0..strip_width {
    has_bit(result, k) == (has_bit(mask, k) != if k == 0 { before } else { has_bit(mask, k - 1) })
  }

  mask ^ ((mask <<% 1) | u64(Int(before)))
}

fn Scan.opacity_in(self, x: Edge, y: Int) -> Opacity {
  require x < @width, 0 <= y < @height
  claim result == @opacity_at(x, y)

  (at, column) = (x / strip_width * @height + y, x % strip_width)
  if ((@visible[at] >> column) & 1) == 0 { return :clear }
  if ((@solid[at] >> column) & 1) != 0 { :solid } else { :translucent }
}

// Whether `runs` are what a pixel-by-pixel scan of row `y` finds: each matches its pixels, starts
// where the last ended, and has another opacity. Only one list of runs can be that.
spec fn is_row(runs: [Run], scan: Scan, y: Int) -> Bool {
  runs.size > 0 and is_start_of_row(runs, scan, y) and runs[runs.size - 1].right == scan.width
}

spec fn is_start_of_row(runs: [Run], scan: Scan, y: Int) -> Bool {
  (runs.size == 0 or runs[0].left == 0)
    and (every i in 0..runs.size { runs[i].matches(scan, y) })
    and (every i in 1..runs.size {
      runs[i].left == runs[i - 1].right and runs[i].opacity != runs[i - 1].opacity
    })
}

spec fn Run.matches(self, scan: Scan, y: Int) -> Bool {
  @left < @right and every x in Int(@left)..Int(@right) { scan.opacity_at(x, y) == @opacity }
}
