// What a PNG's filters mean, as its standard says. Only claims use this.
import ./picture { opacity_of }
import ./scans { Scan }

// The opacity of a pixel, given all the stored rows of an 8-bit RGBA picture. A row is a byte that
// names its filter, and then what each sample has more than that filter predicts.
pub spec fn alpha_at(stored: [u8], width: Int, x: Int, y: Int) -> Int {
  claim 0 <= result <= 255
  decreases max(x + y + 1, 0)

  if x < 0 or y < 0 { return 0 }
  left = alpha_at(stored, width, x - 1, y)
  above = alpha_at(stored, width, x, y - 1)
  corner = alpha_at(stored, width, x - 1, y - 1)
  added = stored.get(y * (1 + 4 * width) + 1 + 4 * x + 3) else 0
  (added + predicted(filter_of(stored, width, y), left, above, corner)) % 256
}

pub spec fn filter_of(stored: [u8], width: Int, y: Int) -> Int {
  stored.get(y * (1 + 4 * width)) else 0
}

pub const last_filter = 4

pub spec fn predicted(filter: Int, left: Int, above: Int, corner: Int) -> Int {
  match filter {
    0 => 0
    1 => left
    2 => above
    3 => (left + above) / 2
    else => {
      guess = left + above - corner
      (a, b, c) = (distance(guess, left), distance(guess, above), distance(guess, corner))
      if a <= b and a <= c { left } else if b <= c { above } else { corner }
    }
  }
}

spec fn distance(a: Int, b: Int) -> Int { max(a - b, b - a) }

// Whether the scan's first rows have filters that exist, and the opacities that `stored` gives
// them.
pub spec fn has_rows(scan: Scan, rows: Int, stored: [u8]) -> Bool {
  (every y in 0..rows { filter_of(stored, scan.width, y) <= last_filter })
    and every x in 0..scan.width {
      every y in 0..rows {
        scan.opacity_at(x, y) == opacity_of(u8(alpha_at(stored, scan.width, x, y)))
      }
    }
}

// Whether `part` starts with `count` of the stored rows, from row `top`.
pub spec fn are_rows(part: [u8], count: Int, stored: [u8], width: Int, top: Int) -> Bool {
  count * (1 + 4 * width) <= part.size
    and every i in 0..count * (1 + 4 * width) { stored.get(top * (1 + 4 * width) + i) == part[i] }
}

// Whether `stored` is exactly the scan's rows, and gives each pixel the opacity that the scan has.
pub spec fn is_scan_of(scan: Scan, stored: [u8]) -> Bool {
  stored.size == scan.height * (1 + 4 * scan.width) and has_rows(scan, scan.height, stored)
}
