// Why adding up the rectangles' sizes counts their pixels.
part of tallies

// How many times the first `columns` pixels of row `y` are drawn in one way.
spec fn draws_in_row(rectangles: [Rectangle], is_solid: Bool, columns: Int, y: Int) -> Int {
  if columns <= 0 { return 0 }
  draws_in_row(rectangles, is_solid, columns - 1, y)
    + times_drawn_as(rectangles, is_solid, columns - 1, y)
}

spec fn draws(rectangles: [Rectangle], is_solid: Bool, columns: Int, rows: Int) -> Int {
  if rows <= 0 { return 0 }
  draws(rectangles, is_solid, columns, rows - 1)
    + draws_in_row(rectangles, is_solid, columns, rows - 1)
}

spec fn times_drawn_as(rectangles: [Rectangle], is_solid: Bool, x: Int, y: Int) -> Int {
  rectangles.count(each => each.is_solid == is_solid and each.area.has(x, y))
}

spec fn size_of(rectangles: [Rectangle], is_solid: Bool) -> Int {
  rectangles.sum(each => if each.is_solid == is_solid { pixels_of(each.area) } else { 0 })
}

spec fn pixels_of(area: Area) -> Int {
  max(area.right - area.left, 0) * max(area.bottom - area.top, 0)
}

// How much of the range from `start` to `end` is below `limit`.
spec fn part_below(start: Int, end: Int, limit: Int) -> Int { max(min(end, limit) - start, 0) }

proof fn one_more_in_row(
  rectangles: [Rectangle],
  last: Rectangle,
  is_solid: Bool,
  columns: Int,
  y: Int,
) {
  claim draws_in_row(rectangles + [last], is_solid, columns, y)
    == draws_in_row(rectangles, is_solid, columns, y)
      + if last.is_solid == is_solid and last.area.top <= y < last.area.bottom {
        part_below(last.area.left, last.area.right, columns)
      } else {
        0
      }

  decreases columns

  if columns > 0 { one_more_in_row(rectangles, last, is_solid, columns - 1, y) }
}

proof fn one_more(
  rectangles: [Rectangle],
  last: Rectangle,
  is_solid: Bool,
  columns: Int,
  rows: Int,
) {
  claim draws(rectangles + [last], is_solid, columns, rows)
    == draws(rectangles, is_solid, columns, rows)
      + if last.is_solid == is_solid {
        part_below(last.area.left, last.area.right, columns)
          * part_below(last.area.top, last.area.bottom, rows)
      } else {
        0
      }

  decreases rows

  if rows > 0 {
    one_more(rectangles, last, is_solid, columns, rows - 1)
    one_more_in_row(rectangles, last, is_solid, columns, rows - 1)
  }
}

proof fn none_at_all(is_solid: Bool, columns: Int, rows: Int) {
  claim draws([], is_solid, columns, rows) == 0
  decreases rows

  if rows > 0 { none_at_all(is_solid, columns, rows - 1) }
}

proof fn sizes_are_draws(rectangles: [Rectangle], is_solid: Bool, columns: Int, rows: Int) {
  require every each in rectangles { each.area.right <= columns and each.area.bottom <= rows }
  claim size_of(rectangles, is_solid) == draws(rectangles, is_solid, columns, rows)
  decreases rectangles.size

  if rectangles.last() is some(last) {
    others = rectangles[..rectangles.size - 1]
    sizes_are_draws(others, is_solid, columns, rows)
    one_more(others, last, is_solid, columns, rows)
  } else {
    none_at_all(is_solid, columns, rows)
  }
}

proof fn fate_of_pixel(rectangles: [Rectangle], x: Int, y: Int) {
  require times_drawn(rectangles, x, y) <= 1
  claim times_drawn_as(rectangles, true, x, y) == Int(fate(rectangles, x, y) == :solid)
  claim times_drawn_as(rectangles, false, x, y) == Int(fate(rectangles, x, y) == :blended)
}

proof fn fates_in_row(rectangles: [Rectangle], columns: Int, y: Int) {
  require 0 <= columns <= max_side, 0 <= y <= max_side, are_apart(rectangles)
  claim draws_in_row(rectangles, true, columns, y) == count_in_row(rectangles, :solid, columns, y)
  claim draws_in_row(rectangles, false, columns, y)
    == count_in_row(rectangles, :blended, columns, y)
  claim count_in_row(rectangles, :solid, columns, y)
      + count_in_row(rectangles, :blended, columns, y)
      + count_in_row(rectangles, :saved, columns, y)
    == columns
  decreases columns

  if columns > 0 {
    fates_in_row(rectangles, columns - 1, y)
    fate_of_pixel(rectangles, columns - 1, y)
  }
}

proof fn fates(rectangles: [Rectangle], columns: Int, rows: Int) {
  require 0 <= columns <= max_side, 0 <= rows <= max_side, are_apart(rectangles)
  claim draws(rectangles, true, columns, rows) == count(rectangles, :solid, columns, rows)
  claim draws(rectangles, false, columns, rows) == count(rectangles, :blended, columns, rows)
  claim count(rectangles, :solid, columns, rows)
      + count(rectangles, :blended, columns, rows)
      + count(rectangles, :saved, columns, rows)
    == columns * rows
  claim count(rectangles, :saved, columns, rows) >= 0
  decreases rows

  if rows > 0 {
    fates(rectangles, columns, rows - 1)
    fates_in_row(rectangles, columns, rows - 1)
  }
}
