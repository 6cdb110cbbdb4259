// A scan records which of a picture's pixels are visible and which are solid, as masks of 64 pixels
// each. A run is a stretch of equal bits, so runs are merged by combining masks, and nothing needs
// the opacity bytes again. This file has the layout and shared helpers, and each part does one job.
import masks
import ./area { Area, nowhere }
import ./picture { Edge, Opacity, Picture, Side, max_side, opacity_of }

part scans/runs      // scans the rows, and lists their runs
part scans/bounds    // finds the box around an area's visible pixels
part scans/solidity  // finds whether an area is all solid
part scans/crop      // cuts out a frame
part scans/spread    // widens a margin
part proofs/scans

// A picture is cut into upright strips, and a mask has a bit for each pixel in one row of a strip.
pub const strip_width = 64

// How many rows' masks fill a vector.
pub const band_height = 8

// No list has room for the masks of a picture that's larger than this.
pub const max_pixels = (1 << 48) * strip_width

// The masks of one strip are together, from the top down. Spare ones at the end let the last
// strip's last band be loaded whole.
pub type Scan {
  pub readonly width: Side,
  pub readonly height: Side,
  pub readonly visible: List<u64>,
  pub readonly solid: List<u64>,
} where visible.size == mask_count(width, height) and solid.size == visible.size
  // No bit is set but a pixel's own, so the same pixels always have the same masks.
  claim is_tidy(@visible, @solid, @width, @height)

fn mask_count(width: Side, height: Side) -> Int {
  (width + strip_width - 1) / strip_width * height + band_height
}

// Everything outside the picture counts as clear.
pub spec fn Scan.opacity_at(self, x: Int, y: Int) -> Opacity {
  if not @is_visible(x, y) { return :clear }
  if has_bit(@solid[x / strip_width * @height + y], x % strip_width) {
    :solid
  } else {
    :translucent
  }
}

pub spec fn Scan.is_visible(self, x: Int, y: Int) -> Bool {
  0 <= x < @width
    and 0 <= y < @height
    and has_bit(@visible[x / strip_width * @height + y], x % strip_width)
}

pub spec fn Scan.shows(self, picture: Picture) -> Bool {
  @width == picture.width and @height == picture.height and every x in 0..@width {
    every y in 0..@height { @opacity_at(x, y) == picture.opacity_at(x, y) }
  }
}

// A clear picture, to be filled in by `set_rows` as its rows arrive.
pub fn Scan.blank(width: Side, height: Side) -> Scan {
  claim result.width == width and result.height == height

  size = mask_count(width, height)
  Scan { width, height, visible: List.filled(size, u64(0)), solid: List.filled(size, u64(0)) }
}

pub fn Scan.whole(self) -> Area { Area { left: 0, top: 0, right: @width, bottom: @height } }

// Returns the bits of `low` from `shift` up, followed by the lowest of `high`.
inline fn joined(low: u64, high: u64, shift: Int) -> u64 {
  require 0 <= shift < strip_width
  claim every j in 0..strip_width {
    has_bit(result, j)
      == if shift + j < strip_width {
        has_bit(low, shift + j)
      } else {
        has_bit(high, shift + j - strip_width)
      }
  }

  (low >> shift) | ((high <<% 1) <<% (strip_width - 1 - shift))
}

// Returns a mask of a strip's columns from `left` up to `right`, which may be beyond its edges.
pub inline fn columns_mask(left: Int, right: Int) -> u64 {
  require left < strip_width, right > 0
  claim every j in 0..strip_width { has_bit(result, j) == (left <= j < right) }

  (u64.max_value() <<% max(left, 0)) & (u64.max_value() >> (strip_width - min(right, strip_width)))
}

type Band = [u64; band_height]

// Returns the columns that are set in any of the band's rows.
inline fn merged(band: Band) -> u64 {
  claim every k in 0..band_height {
    every j in 0..strip_width {
      if has_bit(band[k], j) { has_bit(result, j) }
    }
  }

  claim every j in 0..strip_width {
    if has_bit(result, j) {
      any k in 0..band_height { has_bit(band[k], j) }
    }
  }

  var columns: u64 = 0
  for k in 0..band_height { columns |= band[k] }
  columns
}
