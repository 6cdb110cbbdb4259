// Finds the runs along each row of a picture, by comparing 64 pixels at a time, and keeps them as
// the masks that the comparisons give. A run is a stretch of equal bits, so runs are merged by
// combining masks, and nothing needs the opacity bytes again.
import masks
import ./area { Area, nowhere }
import ./picture { Edge, Opacity, Picture, Side, max_side }

// A picture is cut into upright strips, and a mask has a bit for each pixel in one row of a strip.
pub const strip_width = 64

// How many rows' masks fill a vector.
pub const band_height = 8

// The pixels of one row from `left` up to, but not including, `right`.
pub data Run { left: u32, right: u32, opacity: Opacity }

// The masks of one strip are together, from the top down. Spare ones at the end let the last
// strip's last band be loaded whole.
pub type Scan {
  pub readonly width: Side,
  pub readonly height: Side,
  pub readonly visible: List<u64>,
  pub readonly solid: List<u64>,
} where visible.size == mask_count(width, height) and solid.size == visible.size

fn mask_count(width: Side, height: Side) -> Int {
  (width + strip_width - 1) / strip_width * height + band_height
}

// Everything outside the picture counts as clear.
pub spec fn Scan.opacity_at(self, x: Int, y: Int) -> Opacity {
  if not (0 <= x < @width and 0 <= y < @height) { return :clear }
  at = x / strip_width * @height + y
  if has_bit(@solid[at], x % strip_width) { return :solid }
  if has_bit(@visible[at], x % strip_width) { :translucent } else { :clear }
}

pub fn Scan.new(picture: Picture) -> Scan {
  claim result.width == picture.width and result.height == picture.height
  tested claim every x in 0..picture.width {
    every y in 0..picture.height { result.opacity_at(x, y) == picture.opacity_at(x, y) }
  }

  var scan = Scan.blank(picture.width, picture.height)
  scan.set_rows(0, picture.height, picture.alpha, picture.width)
  scan
}

// A clear picture, to be filled in by `set_rows` as its rows arrive.
pub fn Scan.blank(width: Side, height: Side) -> Scan {
  size = mask_count(width, height)
  Scan { width, height, visible: List.filled(size, u64(0)), solid: List.filled(size, u64(0)) }
}

// Scans the rows from `top` up to `bottom`, which start `stride` bytes apart in `alpha`. It's
// quicker with `strip_width` bytes to spare after the last, since a strip can then be loaded whole.
pub simd fn Scan.set_rows(edit self, top: Edge, bottom: Edge, alpha: [u8], stride: Size) {
  require top <= bottom <= @height

  for strip in 0..(@width + strip_width - 1) / strip_width {
    (x, start) = (strip * strip_width, strip * @height)
    inside = columns_mask(0, @width - x)
    edit visible = @visible[start + top..start + bottom]
    edit solid = @solid[start + top..start + bottom]
    var at: Size = x
    for y in 0..visible.size {
      if at + strip_width <= alpha.size {
        visible[y] = masks.bitmask_x64(k => alpha[at + k] != 0) & inside
        solid[y] = masks.bitmask_x64(k => alpha[at + k] == 255) & inside
      } else {
        (visible[y], solid[y]) = masks_of(alpha[at..at + min(@width - x, strip_width)])
      }

      at += stride
    }
  }
}

fn masks_of(alpha: [u8]) -> (u64, u64) {
  var visible: u64 = 0, solid: u64 = 0
  for k, byte in alpha {
    visible |= u64(Int(byte != 0)) << k
    solid |= u64(Int(byte == 255)) << k
  }

  (visible, solid)
}

pub fn Scan.whole(self) -> Area { Area { left: 0, top: 0, right: @width, bottom: @height } }

pub fn Scan.row(self, y: Int) -> List<Run> {
  require 0 <= y < @height
  tested claim is_row(result, self, y)

  var runs = List<Run>(), left: u32 = 0, opacity = @opacity_in(y, 0)
  for x in 0..@width by strip_width {
    at = x / strip_width * @height + y
    (visible, solid) = (@visible[at], @solid[at])
    visible_before = (visible <<% 1) | u64(Int(opacity != :clear))
    solid_before = (solid <<% 1) | u64(Int(opacity == :solid))
    var starts = ((visible ^ visible_before) | (solid ^ solid_before)) & columns_mask(0, @width - x)
    while starts != 0 {
      column = masks.first_set_bit(starts)
      runs.push(Run { left, right: u32(x + column), opacity })
      (left, opacity) = (u32(x + column), @opacity_in(at, column))
      starts = masks.clear_first_set_bit(starts)
    }
  }

  runs.push(Run { left, right: u32(@width), opacity })
  runs
}

fn Scan.opacity_in(self, mask: Int, column: Int) -> Opacity {
  if ((@solid[mask] >> column) & 1) != 0 { return :solid }
  if ((@visible[mask] >> column) & 1) != 0 { :translucent } else { :clear }
}

// Whether `runs` are what a pixel-by-pixel scan of row `y` finds: each matches its pixels, starts
// where the last ended, and has another opacity. Only one list of runs can be that.
spec fn is_row(runs: [Run], scan: Scan, y: Int) -> Bool {
  runs.size > 0
    and runs[0].left == 0
    and runs[runs.size - 1].right == scan.width
    and (every run in runs { run.matches(scan, y) })
    and (every i in 1..runs.size {
      runs[i].left == runs[i - 1].right and runs[i].opacity != runs[i - 1].opacity
    })
}

spec fn Run.matches(self, scan: Scan, y: Int) -> Bool {
  @left < @right and every x in Int(@left)..Int(@right) { scan.opacity_at(x, y) == @opacity }
}

// Returns a mask of a strip's columns from `left` up to `right`, which may be beyond its edges.
pub inline fn columns_mask(left: Int, right: Int) -> u64 {
  require left < strip_width, right > 0

  (u64.max_value() <<% max(left, 0)) & (u64.max_value() >> (strip_width - min(right, strip_width)))
}

// The masks of a strip's rows from `y` on. Those below the picture's last row mean nothing.
pub inline fn Scan.visible_band(self, strip: Int, y: Int) -> [u64] {
  at = strip * @height + y
  @visible[at..at + band_height]
}

// Returns a mask of the strip's columns that have a visible pixel between `top` and `bottom`.
pub inline fn Scan.merged_rows(self, strip: Int, top: Edge, bottom: Edge) -> u64 {
  var merged = [u64(0); band_height]
  for y in top..bottom by band_height {
    band = @visible_band(strip, y)
    for k in 0..band_height {
      merged[k] |= if k < bottom - y { band[k] } else { 0 }
    }
  }

  var columns: u64 = 0
  for k in 0..band_height { columns |= merged[k] }
  columns
}

// Merges the visible runs inside `area` into the smallest box that has them all.
pub simd fn Scan.visible_bounds(self, area: Area) -> Area {
  require area.is_within(@whole())
  tested claim result.is_within(area)
  tested claim keeps_visible(result, area, self)

  if area.is_empty() { return nowhere }
  var left: Int = max_side, right = 0
  var tops = [Int(max_side); band_height], lasts = [-1; band_height]
  for strip in area.left / strip_width..area.right.ceil_div(strip_width) {
    x = strip * strip_width
    inside = columns_mask(area.left - x, area.right - x)
    start = strip * @height
    var merged = [u64(0); band_height], ys = [0; band_height]
    for k in 0..band_height { ys[k] = area.top + k }
    for y in area.top..area.bottom by band_height {
      band = @visible[start + y..start + y + band_height]
      var rows = [u64(0); band_height]
      for k in 0..band_height {
        rows[k] = if ys[k] < area.bottom { band[k] & inside } else { 0 }
      }

      for k in 0..band_height {
        merged[k] |= rows[k]
        tops[k] = if rows[k] != 0 { min(tops[k], ys[k]) } else { tops[k] }
        lasts[k] = if rows[k] != 0 { max(lasts[k], ys[k]) } else { lasts[k] }
        ys[k] = ys[k] +% band_height
      }
    }

    var columns: u64 = 0
    for k in 0..band_height { columns |= merged[k] }
    if columns != 0 {
      left = min(left, x + columns.trailing_zeros())
      right = x + columns.bit_width()
    }
  }

  var top: Int = max_side, last = -1
  for k in 0..band_height { top = min(top, tops[k]) }
  for k in 0..band_height { last = max(last, lasts[k]) }
  Area { left, top, right, bottom: last + 1 }
}

// Whether `bounds` has every visible pixel of `area`.
pub spec fn keeps_visible(bounds: Area, area: Area, scan: Scan) -> Bool {
  every x: Int, y: Int {
    if area.has(x, y) and scan.opacity_at(x, y) != :clear { bounds.has(x, y) }
  }
}

pub inline fn Scan.is_solid(self, area: Area) -> Bool {
  require area.is_within(@whole()), not area.is_empty()
  tested claim if result { is_opaque(area, self) }

  // Most areas aren't, and one of their corners shows it.
  (@is_solid_at(area.left, area.top) & @is_solid_at(area.right - 1, area.bottom - 1))
    and @is_all_solid(area)
}

inline fn Scan.is_solid_at(self, x: Edge, y: Edge) -> Bool {
  ((@solid[x / strip_width * @height + y] >> (x % strip_width)) & 1) != 0
}

simd fn Scan.is_all_solid(self, area: Area) -> Bool {
  for strip in area.left / strip_width..area.right.ceil_div(strip_width) {
    x = strip * strip_width
    inside = columns_mask(area.left - x, area.right - x)
    start = strip * @height
    var missing = [u64(0); band_height]
    for y in area.top..area.bottom by band_height {
      band = @solid[start + y..start + y + band_height]
      for k in 0..band_height {
        missing[k] |= if k < area.bottom - y { ~band[k] } else { 0 }
      }
    }

    var columns: u64 = 0
    for k in 0..band_height { columns |= missing[k] }
    if (columns & inside) != 0 { return false }
  }

  true
}

pub spec fn is_opaque(area: Area, scan: Scan) -> Bool {
  every x: Int, y: Int {
    if area.has(x, y) { scan.opacity_at(x, y) == :solid }
  }
}
