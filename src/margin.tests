import random
import ./picture { Picture }
import ./plain/margin { plain_margin }
import ./plan { plan }
import ./samples { Collage, expect_valid_cover, painting, sketch }

fn expect_plain_margin(picture: Picture, margin: Margin) {
  expect with_margin(Scan(picture), margin) == Scan(plain_margin(picture, margin))
}

test "a margin is translucent, has square corners, and stops at the picture's edges" {
  scan = Scan(sketch(["#......", ".......", "....#+.", ".......", "......."]))
  expect with_margin(scan, 0) == scan
  expect with_margin(scan, 1)
    == Scan(sketch(["#+.....", "++.++++", "...+#++", "...++++", "......."]))
}

test "every margin reaches just far enough from a pixel in a corner, or by a strip's edge" {
  (margin, (x, y)) = (each(0..=64), each((0, 0), (129, 66), (63, 1), (64, 65)))
  var alpha = List.filled(130 * 67, u8(0))
  alpha[y * 130 + x] = 255
  expect_plain_margin(Picture { width: 130, height: 67, alpha }, margin)
}

test "scattered pixels get the plain margin" (seed: u32, margin: Margin) {
  var rng = random.new(seed)
  (width, height) = (1 + rng.below(260), 1 + rng.below([3, 140][rng.below(2)]))
  var alpha = List.filled(width * height, u8(0))
  for _ in 0..rng.below(6) { alpha[rng.below(alpha.size)] = [u8(1), 255][rng.below(2)] }
  expect_plain_margin(Picture { width, height, alpha }, margin)
}

test "generated pictures get the plain margin" (seed: u32) {
  expect_plain_margin(painting(seed), each(1, 4))
}

test "a plan with a margin keeps the rules" (collage: Collage, extra: u8) {
  (picture, margin, budget) = (collage.picture(), each(1, 2, 64), Int(extra) + 1)
  rectangles = plan(with_margin(Scan(picture), margin), budget)
  expect_valid_cover(plain_margin(picture, margin), budget, rectangles)
}
