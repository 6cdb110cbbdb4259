// The terms that the proofs about cuts need.
part of cuts

// Whether there are `count` lines that reach no further than `width`, and then enough clear ones.
spec fn Reaches.has_lines(self, count: Int, width: Int) -> Bool {
  0 <= count
    and room_for(count) + lanes <= min(@to_left.size, @to_right.size)
    and (every i in 0..room_for(count) + lanes { @to_left[i] <= width and @to_right[i] <= width })
    and every i in count..room_for(count) + lanes { @to_left[i] == 0 and @to_right[i] == 0 }
}

// The same for the lines that `measure_columns` makes, of which there's one to spare.
spec fn Reaches.has_columns(self, count: Int, height: Int) -> Bool {
  0 <= count
    and room_for(count) + lanes <= min(@to_left.size, @to_right.size)
    and (every i in 0..count + 1 { @to_left[i] <= height and @to_right[i] <= height })
    and every i in count + 1..room_for(count) + lanes { @to_left[i] == 0 and @to_right[i] == 0 }
}

spec fn are_at_most(reaches: [Reach], limit: Int) -> Bool {
  every reach in reaches { reach <= limit }
}

// Whether the lines after this one are all clear.
spec fn is_last_line(to_left: [Reach], to_right: [Reach], line: Int) -> Bool {
  every i in max(line + 1, 0)..min(to_left.size, to_right.size) {
    to_left[i] == 0 and to_right[i] == 0
  }
}

// Whether `value` is in lane `k`, or in one that's further in the direction of `step`.
spec fn is_from_side(value: Reach, values: Lanes, k: Int, step: Int) -> Bool {
  any j in 0..lanes {
    values[j] == value and if step < 0 { j <= k } else { j >= k }
  }
}

// Whether the least prices of the cuts before `end` are in range, and one of them is a real cut's.
spec fn are_prices(least: [Int; wide_lanes], end: Int) -> Bool {
  (every k in 0..wide_lanes { least[k] >= -max_pixels }) and (end == 1 or least[0] <= max_pixels)
}

spec fn room_for(count: Int) -> Int { (count + lanes - 1) / lanes * lanes }

// Whether the two reaches of a line overlap, as they do if it isn't clear.
spec fn Reaches.meet(self, line: Int, width: Int) -> Bool {
  0 <= line < min(@to_left.size, @to_right.size) and @to_left[line] + @to_right[line] > width
}

// Whether the reaches of the area's first `count` rows take in all their visible pixels.
spec fn Reaches.take_in(self, scan: Scan, area: Area, count: Int) -> Bool {
  count <= min(@to_left.size, @to_right.size) and every y in area.top..area.top + count {
    every x in area.left..area.right {
      if scan.is_visible(x, y) {
        area.right - @to_left[y - area.top] <= x < area.left + @to_right[y - area.top]
      }
    }
  }
}

// Whether a row's outer masks so far, whose strips start at these offsets, are inside an area of
// this width.
spec fn are_inside(first: u64, first_x: Int, last: u64, last_x: Int, width: Int) -> Bool {
  (first == 0) == (last == 0)
    and (first == 0
      or (0 <= first_x + first.trailing_zeros() < width
        and 0 < last_x + strip_width - last.leading_zeros() <= width))
}

spec fn is_between(x: Int, first: u64, first_x: Int, last: u64, last_x: Int) -> Bool {
  first != 0 and first_x + first.trailing_zeros() <= x < last_x + strip_width - last.leading_zeros()
}

proof fn ends_of_mask(mask: u64) {
  require mask != 0
  claim has_bit(mask, mask.trailing_zeros())
    and has_bit(mask, strip_width - 1 - mask.leading_zeros())
  claim every j in 0..strip_width {
    if has_bit(mask, j) {
      mask.trailing_zeros() <= j < strip_width - mask.leading_zeros()
    }
  }
}

// Whether each gap has a line on both sides, among `count` lines.
spec fn are_gaps(gaps: [Gap], count: Int) -> Bool {
  every gap in gaps { 1 <= gap.start <= gap.end < count }
}

spec fn are_widths(widths: [i32], count: Int, width: Int) -> Bool {
  count <= widths.size and every i in 0..count { -width <= widths[i] <= width }
}

// Whether the lines are those of a trimmed area of the picture, as far as pricing relies on that.
spec fn Lines.are_in(self, scan: Scan) -> Bool {
  (count, width) = (@area.height(), @area.width())
  @upright(@area).is_within(scan.whole())
    and count > 0
    and count * width <= max_pixels
    and count + lanes <= min(@before.size, @after.size)
    and are_widths(@before, count, width)
    and are_widths(@after, count, width)
    and 1 <= @before[0] <= @first_reach <= width
    and 1 <= @after[count - 1] <= @last_reach <= width
    and are_gaps(@gaps, count)
}

spec fn Cut.is_among(self, count: Int) -> Bool {
  0 <= @at <= count and -4 * max_pixels <= @cost <= 4 * max_pixels
}
