// Tells the planner how far an area's visible pixels reach.
part of scans

// The masks of a strip's rows from `y` on. Those below the picture's last row mean nothing.
pub inline fn Scan.visible_band(self, strip: Int, y: Int) -> [u64] {
  require 0 <= strip, strip * strip_width < @width, 0 <= y < @height
  claim result.size == band_height
  claim every k in 0..min(band_height, @height - y) {
    every j in 0..min(strip_width, @width - strip * strip_width) {
      has_bit(result[k], j) == @is_visible(strip * strip_width + j, y + k)
    }
  }

  at = strip * @height + y
  @visible[at..at + band_height]
}

// Returns a mask of the strip's columns that have a visible pixel between `top` and `bottom`.
pub inline fn Scan.merged_rows(self, strip: Int, top: Edge, bottom: Edge) -> u64 {
  require 0 <= strip, strip * strip_width < @width, bottom <= @height
  claim every y in top..bottom {
    every j in 0..strip_width {
      if @is_visible(strip * strip_width + j, y) { has_bit(result, j) }
    }
  }

  var seen = [u64(0); band_height], y: Size = top
  while y < bottom {
    invariant y >= top and (y - top) % band_height == 0
    invariant every row in top..min(y, bottom) {
      every j in 0..strip_width {
        if has_bit(@visible[strip * @height + row], j) {
          has_bit(seen[(row - top) % band_height], j)
        }
      }
    }

    band = @visible_band(strip, y)
    for k in 0..band_height {
      seen[k] |= if k < bottom - y { band[k] } else { 0 }
    }

    y += band_height
  }

  merged(seen)
}

// A row's number for each lane of a band.
type Rows = [Int; band_height]

// Merges the visible runs inside `area` into the smallest box that has them all.
pub simd fn Scan.visible_bounds(self, area: Area) -> Area {
  require area.is_within(@whole())
  claim result.is_within(area)
  claim keeps_visible(result, area, self)
  claim result.is_empty() or is_trimmed(result, self)

  if area.is_empty() { return nowhere }
  var left: Edge = max_side, right: Edge = 0
  var tops = [Int(max_side); band_height], lasts = [-1; band_height]
  for strip in area.left / strip_width..(area.right - 1) / strip_width + 1 {
    invariant every x: Int, y: Int {
      if area.has(x, y) and x < strip * strip_width and @is_visible(x, y) {
        left <= x < right and is_between(y, tops, lasts)
      }
    }

    invariant right == 0
      or (has_visible_column(area, left, self) and has_visible_column(area, right - 1, self))
    invariant right > 0 or left == max_side

    x = strip * strip_width
    inside = columns_mask(area.left - x, area.right - x)
    columns =
      merge_strip(@visible, strip * @height, inside, area.top, area.bottom, edit tops, edit lasts)
    prove every y in area.top..area.bottom {
      if (@visible[strip * @height + y] & inside) != 0 { has_visible_row(area, y, self) }
    } by {
      if (@visible[strip * @height + y] & inside) != 0 {
        outer_bits(@visible[strip * @height + y] & inside)
        prove @is_visible(x + (@visible[strip * @height + y] & inside).bit_width() - 1, y)
      }
    }

    if columns != 0 {
      proof outer_bits(columns)
      left = min(left, x + masks.first_set_bit(columns))
      right = x + columns.bit_width()
    }
  }

  var top: Int = max_side, last = -1
  for k in 0..band_height { top = min(top, tops[k]) }
  for k in 0..band_height { last = max(last, lasts[k]) }
  prove top == max_side or has_visible_row(area, top, self)
  prove last == -1 or has_visible_row(area, last, self)
  Area { left, top, right, bottom: last + 1 }
}

// Returns which of the `inside` columns are set in any mask from `plane[start + top]` up to
// `plane[start + bottom]`. Each lane of `tops` and `lasts` is stretched over its rows that have
// one.
inline fn merge_strip(
  plane: [u64],
  start: Int,
  inside: u64,
  top: Edge,
  bottom: Edge,
  edit tops: Rows,
  edit lasts: Rows,
) -> u64 {
  require 0 <= start, start + bottom + band_height <= plane.size
  claim every j in 0..strip_width {
    if has_bit(result, j) {
      has_bit(inside, j) and any y in top..bottom { has_bit(plane[start + y], j) }
    }
  }

  claim every k in 0..band_height {
    (tops[k] == (old tops)[k] or has_any(plane, start, inside, top, bottom, tops[k]))
      and (lasts[k] == (old lasts)[k] or has_any(plane, start, inside, top, bottom, lasts[k]))
  }

  claim every k in 0..band_height {
    min((old tops)[k], top) <= tops[k] <= (old tops)[k]
      and (old lasts)[k] <= lasts[k] <= max((old lasts)[k], bottom - 1)
  }

  claim every y in top..bottom {
    every j in 0..strip_width {
      if has_bit(plane[start + y], j) and has_bit(inside, j) {
        has_bit(result, j) and is_between(y, tops, lasts)
      }
    }
  }

  var seen = [u64(0); band_height], y: Size = top
  while y < bottom {
    invariant y >= top and (y - top) % band_height == 0
    invariant every k in 0..band_height {
      (seen[k] & ~inside) == 0
        and min((old tops)[k], top) <= tops[k] <= (old tops)[k]
        and (old lasts)[k] <= lasts[k] <= max((old lasts)[k], bottom - 1)
    }

    invariant every row in top..min(y, bottom) {
      every j in 0..strip_width {
        if has_bit(plane[start + row], j) and has_bit(inside, j) {
          has_bit(seen[(row - top) % band_height], j)
            and tops[(row - top) % band_height] <= row <= lasts[(row - top) % band_height]
        }
      }
    }

    invariant every k in 0..band_height {
      every j in 0..strip_width {
        if has_bit(seen[k], j) {
          any row in top..bottom { has_bit(plane[start + row], j) }
        }
      }
    }

    var rows = [u64(0); band_height]
    for k in 0..band_height {
      mask = plane[start + y + k] & inside
      rows[k] = if y + k < bottom { mask } else { 0 }
    }

    for k in 0..band_height { seen[k] |= rows[k] }

    for k in 0..band_height {
      tops[k] = if rows[k] != 0 { min(tops[k], y + k) } else { tops[k] }
      lasts[k] = if rows[k] != 0 { max(lasts[k], y + k) } else { lasts[k] }
    }

    y += band_height
  }

  merged(seen)
}

// Whether `bounds` has every visible pixel of `area`.
pub spec fn keeps_visible(bounds: Area, area: Area, scan: Scan) -> Bool {
  every x: Int, y: Int {
    if area.has(x, y) and scan.opacity_at(x, y) != :clear { bounds.has(x, y) }
  }
}

// Whether each of the area's four edges has a visible pixel.
pub spec fn is_trimmed(area: Area, scan: Scan) -> Bool {
  has_visible_row(area, area.top, scan)
    and has_visible_row(area, area.bottom - 1, scan)
    and has_visible_column(area, area.left, scan)
    and has_visible_column(area, area.right - 1, scan)
}

pub spec fn has_visible_row(area: Area, y: Int, scan: Scan) -> Bool {
  area.top <= y < area.bottom and any x in area.left..area.right { scan.is_visible(x, y) }
}

pub spec fn has_visible_column(area: Area, x: Int, scan: Scan) -> Bool {
  area.left <= x < area.right and any y in area.top..area.bottom { scan.is_visible(x, y) }
}
