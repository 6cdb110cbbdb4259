import ../plain/runs as plain
import ../samples { Shade, sketch }

fn expect_plain_runs(picture: Picture) {
  scan = Scan(picture)
  for y, runs in plain.Scan(picture).rows { expect scan.row(y) == runs }
}

test "a run never continues into the next row" {
  scan = Scan(sketch(["..+##", "#####"]))
  expect scan.row(0) == [
    Run { left: 0, right: 2, opacity: :clear },
    Run { left: 2, right: 3, opacity: :translucent },
    Run { left: 3, right: 5, opacity: :solid },
  ]
  expect scan.row(1) == [Run { left: 0, right: 5, opacity: :solid }]
}

test "every pair of neighboring bytes agrees with the plain scan" {
  alpha = List.filled_by(512 * 256, i => u8(if i % 2 == 0 { i / 512 } else { i % 512 / 2 }))
  expect_plain_runs(Picture { width: 512, height: 256, alpha })
}

test "a lone pixel is found at every position, in rows that end near a block's edge" {
  width = each(1, 2, 63, 64, 65, 66, 127, 128, 129)
  (background, lone) = each((u8(0), u8(1)), (u8(255), u8(254)), (u8(0), u8(255)))
  for at in 0..2 * width {
    var alpha = List.filled(2 * width, background)
    alpha[at] = lone
    expect_plain_runs(Picture { width, height: 2, alpha })
  }
}

test "generated stripes agree with the plain scan" (stripes: List<(Shade, u8)>, last_column: u8) {
  width = Int(last_column) + 1
  var alpha = List<u8>()
  for (shade, length) in stripes { alpha.grow_by(Int(length), shade.alpha) }

  height = alpha.size / width + 1
  alpha.grow_to(width * height, 0)
  expect_plain_runs(Picture { width, height, alpha })
}
