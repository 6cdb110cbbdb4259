// Undoes a PNG's filters for the alpha channel of 8-bit RGBA pixels, and scans the rows.
import masks
import ./runs { Scan, strip_width }

// Pixels are loaded a strip at a time, so this many bytes of anything must follow the last row.
pub const slack = 4 * strip_width

// Rows are scanned together once they fill about this many bytes.
const batch_size = 8 * 1024

// A row's opacities are stored after this many zeros, which stand for the pixel left of the first.
const lead = strip_width

// The size of a stored row, with the byte that names its filter.
pub fn stored_size(width: Int) -> Int { 1 + 4 * width }

// `alpha` has the last row that was scanned, and room for a batch of those below it.
pub type AlphaRows { pub scan: Scan, pub readonly rows_done: Int, stride: Size, alpha: List<u8> }

pub fn AlphaRows.new(take scan: Scan) -> AlphaRows {
  stride = lead + scan.width.round_up(strip_width)
  rows = min(batch_size.ceil_div(stride), scan.height)
  AlphaRows { scan, rows_done: 0, stride, alpha: List.filled((1 + rows) * stride, u8(0)) }
}

// Takes the picture's next `count` rows. Returns false if one names a filter that doesn't exist.
pub simd fn AlphaRows.add(edit self, stored: [u8], count: Int) -> Bool {
  (stride, row_size) = (@stride, stored_size(@scan.width))
  room = @alpha.size / stride - 1
  for first in 0..count by room {
    rows = min(room, count - first)
    for y in 0..rows {
      line = stored[(first + y) * row_size..]
      edit pair = @alpha[y * stride..(y + 2) * stride]
      if not unfilter(line[0], line[1..], @scan.width, pair[..stride], edit pair[stride..]) {
        return false
      }
    }

    @scan.set_rows(@rows_done, @rows_done + rows, @alpha[stride + lead..], stride)
    @rows_done += rows
    @alpha.copy_items(rows * stride, 0, stride)
  }

  true
}

type Strip = [u8; strip_width]

inline fn alphas_of(pixels: [u8], x: Size) -> Strip {
  strip = pixels[4 * x..4 * x + 4 * strip_width]
  var alphas = [u8(0); strip_width]
  for k in 0..strip_width { alphas[k] = strip[4 * k + 3] }
  alphas
}

// What's left in `row` past `width` means nothing, and never reaches the pixels before it.
inline fn unfilter(filter: u8, pixels: [u8], width: Int, above: [u8], edit row: [u8]) -> Bool {
  require above.size == row.size

  match filter {
    0 | 2 => {
      kept: u8 = if filter == 2 { 255 } else { 0 }
      for at in lead..row.size - (strip_width - 1) by strip_width {
        added = alphas_of(pixels, at - lead)
        for k in 0..strip_width { row[at + k] = added[k] +% (above[at + k] & kept) }
      }
    }
    1 => {
      var sums = [u8(0); strip_width]
      for at in lead..row.size - (strip_width - 1) by strip_width {
        sums = running_sums(alphas_of(pixels, at - lead), sums)
        for k in 0..strip_width { row[at + k] = sums[k] }
      }
    }
    3 => unfilter_edges(true, pixels, width, above, edit row)
    4 => unfilter_edges(false, pixels, width, above, edit row)
    else => return false
  }

  true
}

inline fn running_sums(values: Strip, earlier: Strip) -> Strip {
  var sums = values
  sums = add_shifted(sums, 1)
  sums = add_shifted(sums, 2)
  sums = add_shifted(sums, 4)
  sums = add_shifted(sums, 8)
  sums = add_shifted(sums, 16)
  sums = add_shifted(sums, 32)
  for k in 0..strip_width { sums[k] = sums[k] +% earlier[strip_width - 1] }
  sums
}

inline fn add_shifted(values: Strip, by_lanes: Int) -> Strip {
  var sums = values
  for k in 0..strip_width {
    sums[k] = values[k] +% if k >= by_lanes { values[max(k - by_lanes, 0)] } else { 0 }
  }

  sums
}

const group_size = 8

// With the average and Paeth filters, each pixel waits for the one to its left. But most of a
// sprite is the same as the row above, and stays so until the filter has something to add, or, for
// an average, until the row above changes. So only the groups of pixels near an edge are worked
// out.
inline fn unfilter_edges(is_average: Bool, pixels: [u8], width: Int, above: [u8], edit row: [u8]) {
  require above.size == row.size

  var left: u8 = 0
  for at in lead..row.size - (strip_width - 1) by strip_width {
    added = alphas_of(pixels, at - lead)
    for k in 0..strip_width { row[at + k] = above[at + k] }
    var edges = masks.bitmask_x64(k => added[k] != 0)
    if is_average {
      edges |= masks.bitmask_x64(k => above[at + k] != above[at + k - 1])
    }

    end = min(strip_width, lead + width - at)
    var x = 0
    loop {
      if left == above[at + x - 1] {
        if edges == 0 {
          left = above[at + strip_width - 1]
          break
        }

        x = masks.first_set_bit(edges) & -group_size
        left = above[at + x - 1]
      }

      if x >= end { break }
      group = pixels[4 * (at - lead + x)..4 * (at - lead + x + group_size)]
      upper = above[at + x - 1..at + x + group_size]
      edit out = row[at + x..at + x + group_size]
      for k in 0..group_size {
        left = if is_average {
          add_average(group[4 * k + 3], left, upper[k + 1])
        } else {
          group[4 * k + 3] +% paeth(left, upper[k + 1], upper[k])
        }

        out[k] = left
      }

      edges &= ~(u64((1 << group_size) - 1) <<% x)
      x += group_size
      if x >= end { break }
    }
  }
}

// `left` comes in last, since it's what each pixel waits for.
inline fn add_average(added: u8, left: u8, above: u8) -> u8 {
  u8.wrap((2 * Int(added) + above + left) >> 1)
}

// The same as the standard's predictor, in fewer steps.
inline fn paeth(left: u8, above: u8, corner: u8) -> u8 {
  turn = 3 * Int(corner) - above - left
  (low, high) = (min(left, above), max(left, above))
  nearer = if high <= turn { low } else { corner }
  if turn <= low { high } else { nearer }
}
