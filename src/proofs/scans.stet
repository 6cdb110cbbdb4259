// The terms and lemmas that the proofs about masks need.
part of scans

// Whether these are the masks of `width` pixels from `alpha[at]`.
spec fn are_masks(visible: u64, solid: u64, alpha: [u8], at: Int, width: Int) -> Bool {
  0 <= at and at + width <= alpha.size and every k in 0..width {
    has_bit(visible, k) == (alpha[at + k] != 0) and has_bit(solid, k) == (alpha[at + k] == 255)
  }
}

// The row's runs so far are right, and a new one starts at column `left`.
spec fn is_open_at(runs: [Run], left: Int, scan: Scan, y: Int) -> Bool {
  is_start_of_row(runs, scan, y)
    and if runs.size == 0 {
      left == 0
    } else {
      runs[runs.size - 1].right == left and runs[runs.size - 1].opacity != scan.opacity_at(left, y)
    }
}

proof fn stays_the_same(scan: Scan, y: Int, from: Int, to: Int) {
  require every x in from + 1..to { scan.opacity_at(x, y) == scan.opacity_at(x - 1, y) }
  claim every x in from..to { scan.opacity_at(x, y) == scan.opacity_at(from, y) }
  decreases to - from

  if from + 1 < to { stays_the_same(scan, y, from, to - 1) }
}

proof fn outer_bits(mask: u64) {
  require mask != 0
  claim has_bit(mask, mask.bit_width() - 1)
  claim every j in 0..64 {
    if has_bit(mask, j) { j < mask.bit_width() }
  }
}

// Whether some lane's rows take in row `y`.
spec fn is_between(y: Int, tops: Rows, lasts: Rows) -> Bool {
  any k in 0..band_height { tops[k] <= y <= lasts[k] }
}

// Whether `y` is a row from `top` up to `bottom` that has one of the `inside` columns set.
spec fn has_any(plane: [u64], start: Int, inside: u64, top: Int, bottom: Int, y: Int) -> Bool {
  top <= y < bottom and plane.get(start + y) is some(mask) and (mask & inside) != 0
}

pub proof fn has_few_pixels(area: Area, scan: Scan) {
  require area.is_within(scan.whole())
  claim area.pixels() <= max_pixels
}

// Whether a pixel's bit is set, in masks that have `height` rows for each strip.
spec fn is_set(plane: [u64], height: Int, x: Int, y: Int) -> Bool {
  plane.get(x / strip_width * height + y) is some(mask) and has_bit(mask, x % strip_width)
}

// Whether `cropped` has the bits of the first `columns` columns of `area`.
spec fn has_columns(cropped: [u64], plane: [u64], height: Int, area: Area, columns: Int) -> Bool {
  every x in 0..columns {
    every y in 0..area.bottom - area.top {
      is_set(cropped, area.bottom - area.top, x, y)
        == is_set(plane, height, area.left + x, area.top + y)
    }
  }
}

// Whether bit `j` of a crop's mask `i` is for a pixel of `area` whose bit is set.
spec fn is_in_crop(plane: [u64], height: Int, area: Area, i: Int, j: Int) -> Bool {
  rows = area.bottom - area.top
  rows > 0
    and area.left + i / rows * strip_width + j < area.right
    and is_set(plane, height, area.left + i / rows * strip_width + j, area.top + i % rows)
}

// Whether bit `j` of mask `i` is for a pixel that's visible after a spread.
spec fn Scan.is_in_spread(self, step: Int, i: Int, j: Int) -> Bool {
  x = i / @height * strip_width + j
  x < @width and @is_visible_around(x, i % @height, step)
}

// Whether only the first `columns` are visible, and only what's visible is solid.
spec fn are_tidy(visible: u64, solid: u64, columns: Int) -> Bool {
  every j in 0..strip_width {
    (j < columns or not has_bit(visible, j)) and (has_bit(visible, j) or not has_bit(solid, j))
  }
}

spec fn is_tidy(visible: [u64], solid: [u64], width: Int, height: Int) -> Bool {
  height > 0 and solid.size == visible.size and every i in 0..visible.size {
    are_tidy(visible[i], solid[i], width - i / height * strip_width)
  }
}

proof fn same_pixels_have_same_masks(a: Scan, b: Scan) {
  require a.width == b.width, a.height == b.height
  require every x in 0..a.width {
    every y in 0..a.height { a.opacity_at(x, y) == b.opacity_at(x, y) }
  }

  claim a == b

  prove every i in 0..a.visible.size {
    a.visible[i] == b.visible[i] and a.solid[i] == b.solid[i]
  } by {
    prove every j in 0..strip_width {
      has_bit(a.visible[i], j) == has_bit(b.visible[i], j)
        and has_bit(a.solid[i], j) == has_bit(b.solid[i], j)
    } by {
      (x, y) = (i / a.height * strip_width + j, i % a.height)
      prove x / strip_width * a.height + y == i and x % strip_width == j
    }
  }
}
