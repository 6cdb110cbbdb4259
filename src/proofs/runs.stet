// The terms and lemmas that the proofs about masks need.
part of runs

// Whether these are the masks of `width` pixels from `alpha[at]`.
spec fn are_masks(visible: u64, solid: u64, alpha: [u8], at: Int, width: Int) -> Bool {
  0 <= at and at + width <= alpha.size and every k in 0..width {
    has_bit(visible, k) == (alpha[at + k] != 0) and has_bit(solid, k) == (alpha[at + k] == 255)
  }
}

// The row's runs so far are right, and a new one starts at column `left`.
spec fn is_open_at(runs: [Run], left: Int, scan: Scan, y: Int) -> Bool {
  is_start_of_row(runs, scan, y)
    and if runs.size == 0 {
      left == 0
    } else {
      runs[runs.size - 1].right == left and runs[runs.size - 1].opacity != scan.opacity_at(left, y)
    }
}

proof fn stays_the_same(scan: Scan, y: Int, from: Int, to: Int) {
  require every x in from + 1..to { scan.opacity_at(x, y) == scan.opacity_at(x - 1, y) }
  claim every x in from..to { scan.opacity_at(x, y) == scan.opacity_at(from, y) }
  decreases to - from

  if from + 1 < to { stays_the_same(scan, y, from, to - 1) }
}

proof fn outer_bits(mask: u64) {
  require mask != 0
  claim has_bit(mask, mask.bit_width() - 1)
  claim every j in 0..64 {
    if has_bit(mask, j) { j < mask.bit_width() }
  }
}

// Whether some lane's rows take in row `y`.
spec fn is_between(y: Int, tops: Rows, lasts: Rows) -> Bool {
  any k in 0..band_height { tops[k] <= y <= lasts[k] }
}

// Whether `y` is a row from `top` up to `bottom` that has one of the `inside` columns set.
spec fn has_any(plane: [u64], start: Int, inside: u64, top: Int, bottom: Int, y: Int) -> Bool {
  top <= y < bottom and plane.get(start + y) is some(mask) and (mask & inside) != 0
}

pub proof fn has_few_pixels(area: Area, scan: Scan) {
  require area.is_within(scan.whole())
  claim area.pixels() <= max_pixels
}

// Whether a pixel's bit is set, in masks that have `height` rows for each strip.
spec fn is_set(plane: [u64], height: Int, x: Int, y: Int) -> Bool {
  plane.get(x / strip_width * height + y) is some(mask) and has_bit(mask, x % strip_width)
}

// Whether `cropped` has the bits of the first `columns` columns of `area`.
spec fn has_columns(cropped: [u64], plane: [u64], height: Int, area: Area, columns: Int) -> Bool {
  every x in 0..columns {
    every y in 0..area.bottom - area.top {
      is_set(cropped, area.bottom - area.top, x, y)
        == is_set(plane, height, area.left + x, area.top + y)
    }
  }
}
