// The terms and lemmas that the proofs about filters need.
part of alpha_rows

// Whether `row[at]` follows from its stored pixel and its three neighbors.
spec fn follows(filter: Int, pixels: [u8], above: [u8], row: [u8], at: Int) -> Bool {
  lead <= at < min(row.size, above.size)
    and 4 * (at - lead) + 3 < pixels.size
    and row[at]
      == (pixels[4 * (at - lead) + 3] + predicted(filter, row[at - 1], above[at], above[at - 1]))
        % 256
}

spec fn follow_up_to(end: Int, filter: Int, pixels: [u8], above: [u8], row: [u8]) -> Bool {
  every at in lead..end { follows(filter, pixels, above, row, at) }
}

spec fn stride_of(width: Int) -> Int {
  lead + (width + strip_width - 1) / strip_width * strip_width
}

// Whether `row` has whole strips for `width` pixels, and a zero before them.
spec fn is_ready(row: [u8], width: Side) -> Bool {
  row.size == stride_of(width) and row[lead - 1] == 0
}

// Whether the `width` bytes from `alpha[start]` are row `y`, and a zero comes before them.
spec fn is_row(alpha: [u8], start: Int, all: [u8], width: Int, y: Int) -> Bool {
  1 <= start
    and start + width <= alpha.size
    and every at in start - 1..start + width { alpha[at] == alpha_at(all, width, at - start, y) }
}

// Whether `alpha` holds `room` rows after its first, each with a zero before it.
spec fn has_room(alpha: [u8], stride: Int, room: Int) -> Bool {
  lead < stride
    and alpha.size == (room + 1) * stride
    and every y in 0..room + 1 { alpha.get(y * stride + lead - 1) == 0 }
}

// Whether each lane of `sums` adds up the `span` lanes of `values` that end there.
spec fn are_sums(sums: Strip, values: Strip, span: Int) -> Bool {
  every k in 0..strip_width {
    (lane(sums, k) + lane(values, k - span)) % 256 == (lane(sums, k - 1) + lane(values, k)) % 256
  }
}

spec fn lane(values: Strip, k: Int) -> Int {
  if 0 <= k < strip_width { values[k] } else { 0 }
}
