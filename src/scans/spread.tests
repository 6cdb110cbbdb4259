import ../samples { sketch }

test "a spread goes in eight directions, stops at the edges, and makes nothing solid" {
  var scan = Scan(sketch([".....", "...#.", ".....", "....."]))
  scan.spread(2)
  expect scan == Scan(sketch([".....", ".+.#.", ".....", ".+.+."]))
}

test "a spread crosses a strip's edge in both directions, and leaves no stray bit" {
  (width, step) = (each(63, 64, 65, 128, 130), each(1, 2, 32, 63))
  for lone in 0..width {
    marks = List.filled_by(width, x => if x == lone { "#" } else { "." })
    spread = List.filled_by(width, x => if (x - lone).abs() == step { "+" } else { marks[x] })
    var scan = Scan(sketch([marks.join("")]))
    scan.spread(step)
    expect scan == Scan(sketch([spread.join("")]))
  }
}
