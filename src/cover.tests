import ./samples { Collage, expect_valid_cover, sketch }

const middle = Split { core: Area { left: 1, top: 1, right: 2, bottom: 2 }, corners: Corners {} }

test "a cover starts as the box around what's visible" {
  scan = Scan(sketch([".....", ".+...", "...#.", "....."]))
  expect Cover(scan, 3).rectangles
    == [Rectangle { area: Area { left: 1, top: 1, right: 4, bottom: 3 }, is_solid: false }]
}

test "a clear picture needs no rectangle" {
  scan = Scan(sketch(["..", ".."]))
  expect Cover(scan, 1).rectangles.is_empty()
}

test "a split is refused if it's one over the budget, and a clear core costs nothing" {
  scan = Scan(sketch(["###", "#.#", "###"]))
  var tight = Cover(scan, 3), enough = Cover(scan, 4)
  expect not tight.split(0, middle) and tight.rectangles.size == 1
  expect enough.split(0, middle) and enough.rectangles.count(each => each.is_solid) == 4
}

data AnySplit { rectangle: u8, columns: (u8, u8), rows: (u8, u8), corners: Corners }

// Returns two edges in order, from `low` to `high`.
fn edges_between(low: Int, high: Int, choices: (u8, u8)) -> (Int, Int) {
  first = low + Int(choices.0) % (high - low + 1)
  (first, first + Int(choices.1) % (high - first + 1))
}

test "no series of splits breaks a rule" (collage: Collage, extra: u8, splits: List<AnySplit>) {
  scan = Scan(collage.picture())
  var cover = Cover(scan, Int(extra) + 1)
  expect_valid_cover(collage.picture(), Int(extra) + 1, cover.rectangles)
  if cover.rectangles.is_empty() { return }

  for split in splits {
    index = Int(split.rectangle) % cover.rectangles.size
    area = cover.rectangles[index].area
    (left, right) = edges_between(area.left, area.right, split.columns)
    (top, bottom) = edges_between(area.top, area.bottom, split.rows)
    _ = cover.split(index, Split {
      core: Area { left, top, right, bottom },
      corners: split.corners,
    })

    expect_valid_cover(collage.picture(), Int(extra) + 1, cover.rectangles)
  }
}
