import random
import ./picture { Picture }
import ./png_samples { filtered_rows }
import ./samples { painting }

test "the predictor is the standard's, for every three bytes" (left: u8) {
  for above in 0..256 {
    for corner in 0..256 {
      guess = Int(left) + above - corner
      nearest = [Int(left), above, corner].min_by(each => (guess - each).abs())
      expect Int(paeth(left, u8(above), u8(corner))) == nearest
    }
  }
}

// Only exact opacities keep the next rows right, so this also checks the ones between 0 and 255.
test "rows with any filters, added in any batches, give the picture's scan" (seed: u32) {
  var rng = random.new(seed)
  plain = painting(seed)
  grain = [1, 2, 254][rng.below(3)]
  alpha = plain.alpha.map(each => if each == 1 { u8(1 + rng.below(grain)) } else { each })
  picture = Picture { ..plain, alpha }

  pixels = alpha.flat_map(each => [u8(rng.below(256)), 0, 255, each])
  var stored = filtered_rows(pixels.chunks(4 * picture.width).map(row => row.list()), 4, edit rng)
  stored.grow_by(slack, 9)
  var rows = AlphaRows(Scan.blank(picture.width, picture.height))
  while rows.rows_done < picture.height {
    count = rng.below(picture.height - rows.rows_done + 1)
    expect rows.add(stored[rows.rows_done * stored_size(picture.width)..], count)
  }

  expect rows.scan == Scan(picture)
}
