// Undoes a PNG's filters for the alpha channel of 8-bit RGBA pixels, and scans the rows.
must not panic

import masks
import ./filters { alpha_at, are_rows, has_rows, filter_of, last_filter, predicted }
import ./picture { Edge, Side }
import ./scans { Scan, strip_width }

part proofs/alpha_rows

// Pixels are loaded a strip at a time, so this many bytes of anything must follow the last row.
pub const slack = 4 * strip_width

// Rows are scanned together once they fill about this many bytes.
const batch_size = 8 * 1024

// A row's opacities are stored after this many zeros, which stand for the pixel left of the first.
const lead = strip_width

// The filters, by the numbers that the PNG standard gives them.
const no_filter = 0
const sub_filter = 1
const up_filter = 2
const average_filter = 3
const paeth_filter = 4

// The size of a stored row, with the byte that names its filter.
pub fn stored_size(width: Side) -> Int { 1 + 4 * width }

type Room = Int where 1 <= it <= batch_size

// `alpha` has the last row that was scanned, and `room` for that many of those below it.
pub type AlphaRows {
  pub readonly scan: Scan,
  pub readonly rows_done: Edge,
  stride: Size,
  room: Room,
  alpha: List<u8>,
}
  claim @rows_done <= @scan.height and @stride == stride_of(@scan.width)
  claim has_room(@alpha, @stride, @room)

// Whether the rows so far are those of a picture whose stored rows are `all`.
pub spec fn AlphaRows.agrees_with(self, all: [u8]) -> Bool {
  has_rows(@scan, @rows_done, all) and is_row(@alpha, lead, all, @scan.width, @rows_done - 1)
}

pub fn AlphaRows.new(take scan: Scan) -> AlphaRows {
  claim result.scan == scan and result.rows_done == 0
  claim every all: List<u8> { result.agrees_with(all) }

  stride = lead + scan.width.round_up(strip_width)
  room = min(batch_size.ceil_div(stride), scan.height)
  AlphaRows { scan, rows_done: 0, stride, room, alpha: List.filled((1 + room) * stride, u8(0)) }
}

// Takes the picture's next `count` rows. Returns false if one names a filter that doesn't exist.
pub simd fn AlphaRows.add(edit self, stored: [u8], count: Size) -> Bool {
  require count <= @scan.height - @rows_done
  require count == 0 or count * stored_size(@scan.width) + slack <= stored.size
  claim @scan.width == old @scan.width and @scan.height == old @scan.height
  claim if result { @rows_done == old @rows_done + count }
  claim every all: List<u8> {
    if result
        and (old self).agrees_with(all)
        and are_rows(stored, count, all, @scan.width, old @rows_done) {
      @agrees_with(all)
    }
  }

  (stride, row_size) = (@stride, stored_size(@scan.width))
  var first: Size = 0
  while first < count {
    invariant first <= count and @rows_done == old @rows_done + first
    invariant every all: List<u8> {
      if (old self).agrees_with(all) and are_rows(stored, count, all, @scan.width, old @rows_done) {
        has_rows(@scan, @rows_done, all) and is_row(@alpha, lead, all, @scan.width, @rows_done - 1)
      }
    }

    rows = min(@room, count - first)
    prove every all: List<u8> {
      if are_rows(stored, count, all, @scan.width, old @rows_done) {
        are_rows(stored[first * row_size..], rows, all, @scan.width, @rows_done)
      }
    }

    if not unfilter_rows(
      stored[first * row_size..],
      rows,
      @scan.width,
      stride,
      edit @alpha,
      proof_only(@room),
      proof_only(@rows_done),
    ) {
      return false
    }

    @scan.set_rows(@rows_done, @rows_done + rows, @alpha[stride + lead..], stride)
    prove every all: List<u8> {
      if (old self).agrees_with(all) and are_rows(stored, count, all, @scan.width, old @rows_done) {
        has_rows(@scan, @rows_done + rows, all)
          and is_row(@alpha, rows * stride + lead, all, @scan.width, @rows_done + rows - 1)
      }
    }

    @rows_done += rows
    @alpha.copy_items(rows * stride, 0, stride)
    first += rows
  }

  true
}

// Puts `count` rows in `alpha`, after the one that's above them. The first is the picture's row
// `top`.
inline fn unfilter_rows(
  stored: [u8],
  count: Int,
  width: Side,
  stride: Size,
  edit alpha: [u8],
  room: ProofOnly<Room>,
  top: ProofOnly<Edge>,
) -> Bool {
  proved require stride == stride_of(width), has_room(alpha, stride, room)
  proved require 0 <= count <= room, count * stored_size(width) + slack <= stored.size
  claim has_room(alpha, stride, room)
  claim every all: List<u8> {
    if result
        and is_row(old alpha, lead, all, width, top - 1)
        and are_rows(stored, count, all, width, top) {
      every y in 0..count {
        filter_of(all, width, top + y) <= last_filter
          and is_row(alpha, (y + 1) * stride + lead, all, width, top + y)
      }
    }
  }

  row_size = stored_size(width)
  for y in 0..count {
    invariant has_room(alpha, stride, room)
    invariant every all: List<u8> {
      if is_row(old alpha, lead, all, width, top - 1) and are_rows(stored, count, all, width, top) {
        is_row(alpha, y * stride + lead, all, width, top + y - 1) and every done in 0..y {
          filter_of(all, width, top + done) <= last_filter
            and is_row(alpha, (done + 1) * stride + lead, all, width, top + done)
        }
      }
    }

    line = stored[y * row_size..]
    edit pair = alpha[y * stride..(y + 2) * stride]
    if not unfilter(line[0], line[1..], width, pair[..stride], edit pair[stride..]) { return false }
  }

  true
}

type Strip = [u8; strip_width]

inline fn alphas_of(pixels: [u8], x: Size) -> Strip {
  require 4 * x + 4 * strip_width <= pixels.size
  claim every k in 0..strip_width { result[k] == pixels[4 * (x + k) + 3] }

  strip = pixels[4 * x..4 * x + 4 * strip_width]
  var alphas = [u8(0); strip_width]
  for k in 0..strip_width { alphas[k] = strip[4 * k + 3] }
  alphas
}

// What's left in `row` past `width` means nothing, and never reaches the pixels before it.
inline fn unfilter(filter: u8, pixels: [u8], width: Side, above: [u8], edit row: [u8]) -> Bool {
  require above.size == row.size
  proved require is_ready(row, width), 4 * width + slack <= pixels.size
  claim result == (filter <= last_filter) and row[lead - 1] == 0
  claim if result { follow_up_to(lead + width, filter, pixels, above, row) }

  match filter {
    alpha_rows.no_filter | alpha_rows.up_filter => {
      kept: u8 = if filter == up_filter { 255 } else { 0 }
      for strip in 1..row.size / strip_width {
        at = strip * strip_width
        added = alphas_of(pixels, at - lead)
        for k in 0..strip_width { row[at + k] = added[k] +% (above[at + k] & kept) }
        prove every i in at..at + strip_width {
          row[i] == pixels[4 * (i - lead) + 3] +% if filter == up_filter { above[i] } else { 0 }
        }
      }
    }
    alpha_rows.sub_filter => {
      var sums = [u8(0); strip_width]
      for strip in 1..row.size / strip_width {
        invariant row[lead - 1] == 0 and sums[strip_width - 1] == row[strip * strip_width - 1]
        invariant follow_up_to(strip * strip_width, filter, pixels, above, row)

        at = strip * strip_width
        sums = running_sums(alphas_of(pixels, at - lead), sums)
        for k in 0..strip_width { row[at + k] = sums[k] }
      }
    }
    alpha_rows.average_filter => unfilter_edges(average_filter, pixels, width, above, edit row)
    alpha_rows.paeth_filter => unfilter_edges(paeth_filter, pixels, width, above, edit row)
    else => return false
  }

  true
}

inline fn running_sums(values: Strip, earlier: Strip) -> Strip {
  claim result[0] == earlier[strip_width - 1] +% values[0]
  claim every k in 1..strip_width { result[k] == result[k - 1] +% values[k] }

  var sums = values
  sums = add_shifted(sums, 1)
  prove are_sums(sums, values, 2)  // Each step doubles the lanes that a sum takes in.
  sums = add_shifted(sums, 2)
  prove are_sums(sums, values, 4)
  sums = add_shifted(sums, 4)
  prove are_sums(sums, values, 8)
  sums = add_shifted(sums, 8)
  prove are_sums(sums, values, 16)
  sums = add_shifted(sums, 16)
  prove are_sums(sums, values, 32)
  sums = add_shifted(sums, 32)
  prove are_sums(sums, values, 64)
  for k in 0..strip_width { sums[k] = sums[k] +% earlier[strip_width - 1] }
  sums
}

inline fn add_shifted(values: Strip, by_lanes: Size) -> Strip {
  claim every k in 0..strip_width { result[k] == (values[k] + lane(values, k - by_lanes)) % 256 }

  var sums = values
  for k in 0..strip_width {
    sums[k] = values[k] +% if k >= by_lanes { values[max(k - by_lanes, 0)] } else { 0 }
  }

  sums
}

const group_size = 8

type EdgeFilter = Int where average_filter <= it <= paeth_filter

// With the average and Paeth filters, each pixel waits for the one to its left. But most of a
// sprite is the same as the row above, and stays so until the filter has something to add, or, for
// an average, until the row above changes. So only the groups of pixels near an edge are worked
// out.
inline fn unfilter_edges(
  filter: EdgeFilter,
  pixels: [u8],
  width: Side,
  above: [u8],
  edit row: [u8],
) {
  require above.size == row.size
  proved require is_ready(row, width), 4 * width + slack <= pixels.size
  claim row[lead - 1] == 0 and follow_up_to(lead + width, filter, pixels, above, row)

  is_average = filter == average_filter
  var left: u8 = 0
  for strip in 1..row.size / strip_width {
    invariant strip * strip_width >= lead + width or left == row[strip * strip_width - 1]
    invariant follow_up_to(min(strip * strip_width, lead + width), filter, pixels, above, row)

    at = strip * strip_width
    added = alphas_of(pixels, at - lead)
    for k in 0..strip_width { row[at + k] = above[at + k] }
    var edges = masks.bitmask_x64(k => added[k] != 0)
    if is_average {
      edges |= masks.bitmask_x64(k => above[at + k] != above[at + k - 1])
    }

    end = min(strip_width, lead + width - at)
    var x = 0
    loop {
      invariant 0 <= x < end and x % group_size == 0 and row[lead - 1] == 0
      invariant left == row[at + x - 1] and follow_up_to(at + x, filter, pixels, above, row)
      invariant every i in at + x..at + strip_width { row[i] == above[i] }
      invariant every k in 0..strip_width {
        has_bit(edges, k)
          == (k >= x and (added[k] != 0 or (is_average and above[at + k] != above[at + k - 1])))
      }

      spec start = x
      if left == above[at + x - 1] {
        if edges == 0 {
          left = above[at + strip_width - 1]
          break
        }

        x = masks.first_set_bit(edges) & -group_size

        // The pixels that were skipped are already right, as copies of those above.
        prove every i in at + start..at + x { follows(filter, pixels, above, row, i) }
        left = above[at + x - 1]
      }

      if x >= end { break }
      left = unfilter_group(filter, pixels, above, edit row, at + x, left)
      edges &= ~(u64((1 << group_size) - 1) <<% x)
      x += group_size
      if x >= end { break }
    }
  }
}

// Works out the group of pixels from `row[at]`, and returns the last of them.
inline fn unfilter_group(
  filter: EdgeFilter,
  pixels: [u8],
  above: [u8],
  edit row: [u8],
  at: Int,
  first_left: u8,
) -> u8 {
  proved require lead <= at,
    at + group_size <= row.size,
    above.size == row.size,
    4 * (at - lead + group_size) <= pixels.size
  claim result == row[at + group_size - 1]
  claim every i in 0..row.size { at <= i < at + group_size or row[i] == (old row)[i] }
  claim if first_left == (old row)[at - 1] {
    every i in at..at + group_size { follows(filter, pixels, above, row, i) }
  }

  group = pixels[4 * (at - lead)..4 * (at - lead + group_size)]
  upper = above[at - 1..at + group_size]
  edit out = row[at..at + group_size]
  var left = first_left
  for k in 0..group_size {
    invariant left == if k == 0 { first_left } else { out[k - 1] }

    left = if filter == average_filter {
      add_average(group[4 * k + 3], left, upper[k + 1])
    } else {
      group[4 * k + 3] +% paeth(left, upper[k + 1], upper[k])
    }

    out[k] = left
  }

  left
}

// `left` comes in last, since it's what each pixel waits for.
inline fn add_average(added: u8, left: u8, above: u8) -> u8 {
  claim result == (added + predicted(average_filter, left, above, 0)) % 256

  u8.wrap((2 * Int(added) + above + left) >> 1)
}

// The same as the standard's predictor, in fewer steps.
inline fn paeth(left: u8, above: u8, corner: u8) -> u8 {
  claim result == predicted(paeth_filter, left, above, corner)

  turn = 3 * Int(corner) - above - left
  (low, high) = (min(left, above), max(left, above))
  nearer = if high <= turn { low } else { corner }
  if turn <= low { high } else { nearer }
}
