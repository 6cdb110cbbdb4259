// Finds the runs along each row of a picture, by comparing 64 pixels at a time, and keeps them as
// the masks that the comparisons give. A run is a stretch of equal bits, so runs are merged by
// combining masks, and nothing needs the opacity bytes again.
import masks
import ./area { Area, nowhere }
import ./picture { Edge, Opacity, Picture, Side, max_side, opacity_of }

part scans/crop, scans/spread, proofs/scans

// A picture is cut into upright strips, and a mask has a bit for each pixel in one row of a strip.
pub const strip_width = 64

// How many rows' masks fill a vector.
pub const band_height = 8

// No list has room for the masks of a picture that's larger than this.
pub const max_pixels = (1 << 48) * strip_width

// The pixels of one row from `left` up to, but not including, `right`.
pub data Run { left: u32, right: u32, opacity: Opacity }

// The masks of one strip are together, from the top down. Spare ones at the end let the last
// strip's last band be loaded whole.
pub type Scan {
  pub readonly width: Side,
  pub readonly height: Side,
  pub readonly visible: List<u64>,
  pub readonly solid: List<u64>,
} where visible.size == mask_count(width, height) and solid.size == visible.size
  // No bit is set but a pixel's own, so the same pixels always have the same masks.
  claim is_tidy(@visible, @solid, @width, @height)

fn mask_count(width: Side, height: Side) -> Int {
  (width + strip_width - 1) / strip_width * height + band_height
}

// Everything outside the picture counts as clear.
pub spec fn Scan.opacity_at(self, x: Int, y: Int) -> Opacity {
  if not @is_visible(x, y) { return :clear }
  if has_bit(@solid[x / strip_width * @height + y], x % strip_width) {
    :solid
  } else {
    :translucent
  }
}

pub spec fn Scan.is_visible(self, x: Int, y: Int) -> Bool {
  0 <= x < @width
    and 0 <= y < @height
    and has_bit(@visible[x / strip_width * @height + y], x % strip_width)
}

pub spec fn Scan.shows(self, picture: Picture) -> Bool {
  @width == picture.width and @height == picture.height and every x in 0..@width {
    every y in 0..@height { @opacity_at(x, y) == picture.opacity_at(x, y) }
  }
}

pub fn Scan.new(picture: Picture) -> Scan {
  claim result.shows(picture)

  var scan = Scan.blank(picture.width, picture.height)
  scan.set_rows(0, picture.height, picture.alpha, picture.width)
  scan
}

// A clear picture, to be filled in by `set_rows` as its rows arrive.
pub fn Scan.blank(width: Side, height: Side) -> Scan {
  claim result.width == width and result.height == height

  size = mask_count(width, height)
  Scan { width, height, visible: List.filled(size, u64(0)), solid: List.filled(size, u64(0)) }
}

// Scans the rows from `top` up to `bottom`, which start `stride` bytes apart in `alpha`. It's
// quicker with `strip_width` bytes to spare after the last, since a strip can then be loaded whole.
pub simd fn Scan.set_rows(edit self, top: Edge, bottom: Edge, alpha: [u8], stride: Size) {
  require top <= bottom <= @height
  require top == bottom or (bottom - top - 1) * stride + @width <= alpha.size
  claim @width == old @width and @height == old @height
  claim every x in 0..@width {
    every y in 0..@height {
      @opacity_at(x, y)
        == if top <= y < bottom {
          opacity_of(alpha[(y - top) * stride + x])
        } else {
          (old self).opacity_at(x, y)
        }
    }
  }

  for strip in 0..(@width + strip_width - 1) / strip_width {
    invariant is_tidy(@visible, @solid, @width, @height)
    invariant every x in 0..@width {
      every y in 0..@height {
        @opacity_at(x, y)
          == if x < strip * strip_width and top <= y < bottom {
            opacity_of(alpha[(y - top) * stride + x])
          } else {
            (old self).opacity_at(x, y)
          }
      }
    }

    (left, start) = (strip * strip_width, strip * @height)
    scan_strip(
      alpha,
      left,
      min(@width - left, strip_width),
      stride,
      edit @visible[start + top..start + bottom],
      edit @solid[start + top..start + bottom],
    )
  }
}

// Fills in one strip's masks, for `width` pixels from column `left` of each row.
inline fn scan_strip(
  alpha: [u8],
  left: Size,
  width: Int,
  stride: Size,
  edit visible: [u64],
  edit solid: [u64],
) {
  require 0 < width <= strip_width, solid.size == visible.size
  claim every y in 0..visible.size {
    are_masks(visible[y], solid[y], alpha, y * stride + left, width)
  }

  claim every y in 0..visible.size { are_tidy(visible[y], solid[y], width) }

  inside = columns_mask(0, width)
  var at: Int = left
  for y in 0..visible.size {
    invariant at == y * stride + left

    if at + strip_width <= alpha.size {
      visible[y] = masks.bitmask_x64(k => alpha[at + k] != 0) & inside
      solid[y] = masks.bitmask_x64(k => alpha[at + k] == 255) & inside
    } else {
      (visible[y], solid[y]) = last_masks(alpha, at, width)
    }

    at += stride
  }
}

// For a strip that is too near the end of `alpha` to be loaded whole.
fn last_masks(alpha: [u8], at: Size, width: Int) -> (u64, u64) {
  require at + width <= alpha.size
  claim are_masks(result.0, result.1, alpha, at, min(width, strip_width))
  claim are_tidy(result.0, result.1, width)

  (
    masks.bitmask_x64(k => k < width and alpha[at + k] != 0),
    masks.bitmask_x64(k => k < width and alpha[at + k] == 255),
  )
}

pub fn Scan.whole(self) -> Area { Area { left: 0, top: 0, right: @width, bottom: @height } }

// Returns the bits of `low` from `shift` up, followed by the lowest of `high`.
inline fn joined(low: u64, high: u64, shift: Int) -> u64 {
  require 0 <= shift < strip_width
  claim every j in 0..strip_width {
    has_bit(result, j)
      == if shift + j < strip_width {
        has_bit(low, shift + j)
      } else {
        has_bit(high, shift + j - strip_width)
      }
  }

  (low >> shift) | ((high <<% 1) <<% (strip_width - 1 - shift))
}

pub fn Scan.row(self, y: Int) -> List<Run> {
  require 0 <= y < @height
  claim is_row(result, self, y)

  var runs = List<Run>(), left: Edge = 0, opacity = @opacity_in(0, y)
  for strip in 0..(@width + strip_width - 1) / strip_width {
    invariant left < @width and left < max(strip * strip_width, 1)
    invariant opacity == @opacity_at(left, y) and is_open_at(runs, left, self, y)
    invariant every i in left..min(strip * strip_width, @width) { @opacity_at(i, y) == opacity }

    x = strip * strip_width
    var starts = @run_starts(strip, y, opacity)
    while starts != 0 {
      invariant opacity == @opacity_at(left, y) and is_open_at(runs, left, self, y)
      invariant every k in 0..strip_width {
        has_bit(starts, k)
          == (left < x + k < @width and @opacity_at(x + k, y) != @opacity_at(x + k - 1, y))
      }

      right = x + masks.first_set_bit(starts)
      proof stays_the_same(self, y, max(left, x - 1), right)
      runs.push(Run { left: u32(left), right: u32(right), opacity })
      (left, opacity) = (right, @opacity_in(right, y))
      starts = masks.clear_first_set_bit(starts)
    }

    proof stays_the_same(self, y, max(left, x - 1), min(x + strip_width, @width))
  }

  runs.push(Run { left: u32(left), right: u32(@width), opacity })
  runs
}

// Returns a mask of the strip's pixels in row `y` that differ from the one to their left, where
// `before` is the opacity left of the first.
fn Scan.run_starts(self, strip: Int, y: Int, before: Opacity) -> u64 {
  require 0 <= strip, strip * strip_width < @width, 0 <= y < @height
  claim every k in 0..strip_width {
    has_bit(result, k)
      == (strip * strip_width + k < @width
        and @opacity_at(strip * strip_width + k, y)
          != if k == 0 { before } else { @opacity_at(strip * strip_width + k - 1, y) })
  }

  visible = @visible[strip * @height + y]
  solid = @solid[strip * @height + y] & visible
  (changes(visible, before != :clear) | changes(solid, before == :solid))
    & columns_mask(0, @width - strip * strip_width)
}

// Returns the bits that differ from the one below them, where `before` is below the lowest.
fn changes(mask: u64, before: Bool) -> u64 {
  claim every k in 0..strip_width {
    has_bit(result, k) == (has_bit(mask, k) != if k == 0 { before } else { has_bit(mask, k - 1) })
  }

  mask ^ ((mask <<% 1) | u64(Int(before)))
}

fn Scan.opacity_in(self, x: Edge, y: Int) -> Opacity {
  require x < @width, 0 <= y < @height
  claim result == @opacity_at(x, y)

  (at, column) = (x / strip_width * @height + y, x % strip_width)
  if ((@visible[at] >> column) & 1) == 0 { return :clear }
  if ((@solid[at] >> column) & 1) != 0 { :solid } else { :translucent }
}

// Whether `runs` are what a pixel-by-pixel scan of row `y` finds: each matches its pixels, starts
// where the last ended, and has another opacity. Only one list of runs can be that.
spec fn is_row(runs: [Run], scan: Scan, y: Int) -> Bool {
  runs.size > 0 and is_start_of_row(runs, scan, y) and runs[runs.size - 1].right == scan.width
}

spec fn is_start_of_row(runs: [Run], scan: Scan, y: Int) -> Bool {
  (runs.size == 0 or runs[0].left == 0)
    and (every i in 0..runs.size { runs[i].matches(scan, y) })
    and (every i in 1..runs.size {
      runs[i].left == runs[i - 1].right and runs[i].opacity != runs[i - 1].opacity
    })
}

spec fn Run.matches(self, scan: Scan, y: Int) -> Bool {
  @left < @right and every x in Int(@left)..Int(@right) { scan.opacity_at(x, y) == @opacity }
}

// Returns a mask of a strip's columns from `left` up to `right`, which may be beyond its edges.
pub inline fn columns_mask(left: Int, right: Int) -> u64 {
  require left < strip_width, right > 0
  claim every j in 0..strip_width { has_bit(result, j) == (left <= j < right) }

  (u64.max_value() <<% max(left, 0)) & (u64.max_value() >> (strip_width - min(right, strip_width)))
}

// The masks of a strip's rows from `y` on. Those below the picture's last row mean nothing.
pub inline fn Scan.visible_band(self, strip: Int, y: Int) -> [u64] {
  require 0 <= strip, strip * strip_width < @width, 0 <= y < @height
  claim result.size == band_height
  claim every k in 0..min(band_height, @height - y) {
    every j in 0..min(strip_width, @width - strip * strip_width) {
      has_bit(result[k], j) == @is_visible(strip * strip_width + j, y + k)
    }
  }

  at = strip * @height + y
  @visible[at..at + band_height]
}

type Band = [u64; band_height]
type Rows = [Int; band_height]

inline fn merged(band: Band) -> u64 {
  claim every k in 0..band_height {
    every j in 0..strip_width {
      if has_bit(band[k], j) { has_bit(result, j) }
    }
  }

  claim every j in 0..strip_width {
    if has_bit(result, j) {
      any k in 0..band_height { has_bit(band[k], j) }
    }
  }

  var columns: u64 = 0
  for k in 0..band_height { columns |= band[k] }
  columns
}

// Returns a mask of the strip's columns that have a visible pixel between `top` and `bottom`.
pub inline fn Scan.merged_rows(self, strip: Int, top: Edge, bottom: Edge) -> u64 {
  require 0 <= strip, strip * strip_width < @width, bottom <= @height
  claim every y in top..bottom {
    every j in 0..strip_width {
      if @is_visible(strip * strip_width + j, y) { has_bit(result, j) }
    }
  }

  var seen = [u64(0); band_height], y: Size = top
  while y < bottom {
    invariant y >= top and (y - top) % band_height == 0
    invariant every row in top..min(y, bottom) {
      every j in 0..strip_width {
        if has_bit(@visible[strip * @height + row], j) {
          has_bit(seen[(row - top) % band_height], j)
        }
      }
    }

    band = @visible_band(strip, y)
    for k in 0..band_height {
      seen[k] |= if k < bottom - y { band[k] } else { 0 }
    }

    y += band_height
  }

  merged(seen)
}

// Merges the visible runs inside `area` into the smallest box that has them all.
pub simd fn Scan.visible_bounds(self, area: Area) -> Area {
  require area.is_within(@whole())
  claim result.is_within(area)
  claim keeps_visible(result, area, self)
  claim result.is_empty() or is_trimmed(result, self)

  if area.is_empty() { return nowhere }
  var left: Edge = max_side, right: Edge = 0
  var tops = [Int(max_side); band_height], lasts = [-1; band_height]
  for strip in area.left / strip_width..(area.right - 1) / strip_width + 1 {
    invariant every x: Int, y: Int {
      if area.has(x, y) and x < strip * strip_width and @is_visible(x, y) {
        left <= x < right and is_between(y, tops, lasts)
      }
    }

    invariant right == 0
      or (has_visible_column(area, left, self) and has_visible_column(area, right - 1, self))
    invariant right > 0 or left == max_side

    x = strip * strip_width
    inside = columns_mask(area.left - x, area.right - x)
    columns =
      merge_strip(@visible, strip * @height, inside, area.top, area.bottom, edit tops, edit lasts)
    prove every y in area.top..area.bottom {
      if (@visible[strip * @height + y] & inside) != 0 { has_visible_row(area, y, self) }
    } by {
      if (@visible[strip * @height + y] & inside) != 0 {
        outer_bits(@visible[strip * @height + y] & inside)
        prove @is_visible(x + (@visible[strip * @height + y] & inside).bit_width() - 1, y)
      }
    }

    if columns != 0 {
      proof outer_bits(columns)
      left = min(left, x + masks.first_set_bit(columns))
      right = x + columns.bit_width()
    }
  }

  var top: Int = max_side, last = -1
  for k in 0..band_height { top = min(top, tops[k]) }
  for k in 0..band_height { last = max(last, lasts[k]) }
  prove top == max_side or has_visible_row(area, top, self)
  prove last == -1 or has_visible_row(area, last, self)
  Area { left, top, right, bottom: last + 1 }
}

// Returns which of the `inside` columns are set in any mask from `plane[start + top]` up to
// `plane[start + bottom]`. Each lane of `tops` and `lasts` is stretched over its rows that have
// one.
inline fn merge_strip(
  plane: [u64],
  start: Int,
  inside: u64,
  top: Edge,
  bottom: Edge,
  edit tops: Rows,
  edit lasts: Rows,
) -> u64 {
  require 0 <= start, start + bottom + band_height <= plane.size
  claim every j in 0..strip_width {
    if has_bit(result, j) {
      has_bit(inside, j) and any y in top..bottom { has_bit(plane[start + y], j) }
    }
  }

  claim every k in 0..band_height {
    (tops[k] == (old tops)[k] or has_any(plane, start, inside, top, bottom, tops[k]))
      and (lasts[k] == (old lasts)[k] or has_any(plane, start, inside, top, bottom, lasts[k]))
  }

  claim every k in 0..band_height {
    min((old tops)[k], top) <= tops[k] <= (old tops)[k]
      and (old lasts)[k] <= lasts[k] <= max((old lasts)[k], bottom - 1)
  }

  claim every y in top..bottom {
    every j in 0..strip_width {
      if has_bit(plane[start + y], j) and has_bit(inside, j) {
        has_bit(result, j) and is_between(y, tops, lasts)
      }
    }
  }

  var seen = [u64(0); band_height], y: Size = top
  while y < bottom {
    invariant y >= top and (y - top) % band_height == 0
    invariant every k in 0..band_height {
      (seen[k] & ~inside) == 0
        and min((old tops)[k], top) <= tops[k] <= (old tops)[k]
        and (old lasts)[k] <= lasts[k] <= max((old lasts)[k], bottom - 1)
    }

    invariant every row in top..min(y, bottom) {
      every j in 0..strip_width {
        if has_bit(plane[start + row], j) and has_bit(inside, j) {
          has_bit(seen[(row - top) % band_height], j)
            and tops[(row - top) % band_height] <= row <= lasts[(row - top) % band_height]
        }
      }
    }

    invariant every k in 0..band_height {
      every j in 0..strip_width {
        if has_bit(seen[k], j) {
          any row in top..bottom { has_bit(plane[start + row], j) }
        }
      }
    }

    var rows = [u64(0); band_height]
    for k in 0..band_height {
      mask = plane[start + y + k] & inside
      rows[k] = if y + k < bottom { mask } else { 0 }
    }

    for k in 0..band_height { seen[k] |= rows[k] }

    for k in 0..band_height {
      tops[k] = if rows[k] != 0 { min(tops[k], y + k) } else { tops[k] }
      lasts[k] = if rows[k] != 0 { max(lasts[k], y + k) } else { lasts[k] }
    }

    y += band_height
  }

  merged(seen)
}

// Whether `bounds` has every visible pixel of `area`.
pub spec fn keeps_visible(bounds: Area, area: Area, scan: Scan) -> Bool {
  every x: Int, y: Int {
    if area.has(x, y) and scan.opacity_at(x, y) != :clear { bounds.has(x, y) }
  }
}

// Whether each of the area's four edges has a visible pixel.
pub spec fn is_trimmed(area: Area, scan: Scan) -> Bool {
  has_visible_row(area, area.top, scan)
    and has_visible_row(area, area.bottom - 1, scan)
    and has_visible_column(area, area.left, scan)
    and has_visible_column(area, area.right - 1, scan)
}

pub spec fn has_visible_row(area: Area, y: Int, scan: Scan) -> Bool {
  area.top <= y < area.bottom and any x in area.left..area.right { scan.is_visible(x, y) }
}

pub spec fn has_visible_column(area: Area, x: Int, scan: Scan) -> Bool {
  area.left <= x < area.right and any y in area.top..area.bottom { scan.is_visible(x, y) }
}

pub inline fn Scan.is_solid(self, area: Area) -> Bool {
  require area.is_within(@whole()), not area.is_empty()
  claim if result { is_opaque(area, self) }

  // Most areas aren't, and one of their corners shows it.
  (@is_solid_at(area.left, area.top) & @is_solid_at(area.right - 1, area.bottom - 1))
    and @is_all_solid(area)
}

inline fn Scan.is_solid_at(self, x: Edge, y: Edge) -> Bool {
  ((@solid[x / strip_width * @height + y] >> (x % strip_width)) & 1) != 0
}

simd fn Scan.is_all_solid(self, area: Area) -> Bool {
  require area.is_within(@whole()), not area.is_empty()
  claim if result { is_opaque(area, self) }

  for strip in area.left / strip_width..(area.right - 1) / strip_width + 1 {
    invariant every x: Int, y: Int {
      if area.has(x, y) and x < strip * strip_width { @opacity_at(x, y) == :solid }
    }

    inside = columns_mask(area.left - strip * strip_width, area.right - strip * strip_width)
    if (unsolid_columns(@solid, @visible, strip * @height, area.top, area.bottom) & inside) != 0 {
      return false
    }
  }

  true
}

// Returns the columns that aren't solid in every row of a strip from `top` up to `bottom`.
inline fn unsolid_columns(
  solid: [u64],
  visible: [u64],
  start: Int,
  top: Edge,
  bottom: Edge,
) -> u64 {
  require 0 <= start, start + bottom + band_height <= solid.size, visible.size == solid.size
  claim every y in top..bottom {
    every j in 0..strip_width {
      has_bit(result, j) or (has_bit(solid[start + y], j) and has_bit(visible[start + y], j))
    }
  }

  var missing = [u64(0); band_height], y: Size = top
  while y < bottom {
    invariant y >= top and (y - top) % band_height == 0
    invariant every row in top..min(y, bottom) {
      every j in 0..strip_width {
        has_bit(missing[(row - top) % band_height], j)
          or (has_bit(solid[start + row], j) and has_bit(visible[start + row], j))
      }
    }

    for k in 0..band_height {
      unset = ~(solid[start + y + k] & visible[start + y + k])
      missing[k] |= if k < bottom - y { unset } else { 0 }
    }

    y += band_height
  }

  merged(missing)
}

pub spec fn is_opaque(area: Area, scan: Scan) -> Bool {
  every x: Int, y: Int {
    if area.has(x, y) { scan.opacity_at(x, y) == :solid }
  }
}
