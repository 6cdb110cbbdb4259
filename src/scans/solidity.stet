// Tells the planner whether an area can be drawn without blending.
part of scans

pub inline fn Scan.is_solid(self, area: Area) -> Bool {
  require area.is_within(@whole()), not area.is_empty()
  claim if result { is_opaque(area, self) }

  // Most areas aren't, and one of their corners shows it.
  (@is_solid_at(area.left, area.top) & @is_solid_at(area.right - 1, area.bottom - 1))
    and @is_all_solid(area)
}

inline fn Scan.is_solid_at(self, x: Edge, y: Edge) -> Bool {
  ((@solid[x / strip_width * @height + y] >> (x % strip_width)) & 1) != 0
}

simd fn Scan.is_all_solid(self, area: Area) -> Bool {
  require area.is_within(@whole()), not area.is_empty()
  claim if result { is_opaque(area, self) }

  for strip in area.left / strip_width..(area.right - 1) / strip_width + 1 {
    invariant every x: Int, y: Int {
      if area.has(x, y) and x < strip * strip_width { @opacity_at(x, y) == :solid }
    }

    inside = columns_mask(area.left - strip * strip_width, area.right - strip * strip_width)
    if (unsolid_columns(@solid, @visible, strip * @height, area.top, area.bottom) & inside) != 0 {
      return false
    }
  }

  true
}

// Returns the columns that aren't solid in every row of a strip from `top` up to `bottom`.
inline fn unsolid_columns(
  solid: [u64],
  visible: [u64],
  start: Int,
  top: Edge,
  bottom: Edge,
) -> u64 {
  require 0 <= start, start + bottom + band_height <= solid.size, visible.size == solid.size
  claim every y in top..bottom {
    every j in 0..strip_width {
      has_bit(result, j) or (has_bit(solid[start + y], j) and has_bit(visible[start + y], j))
    }
  }

  var missing = [u64(0); band_height], y: Size = top
  while y < bottom {
    invariant y >= top and (y - top) % band_height == 0
    invariant every row in top..min(y, bottom) {
      every j in 0..strip_width {
        has_bit(missing[(row - top) % band_height], j)
          or (has_bit(solid[start + row], j) and has_bit(visible[start + row], j))
      }
    }

    for k in 0..band_height {
      unset = ~(solid[start + y + k] & visible[start + y + k])
      missing[k] |= if k < bottom - y { unset } else { 0 }
    }

    y += band_height
  }

  merged(missing)
}

pub spec fn is_opaque(area: Area, scan: Scan) -> Bool {
  every x: Int, y: Int {
    if area.has(x, y) { scan.opacity_at(x, y) == :solid }
  }
}
