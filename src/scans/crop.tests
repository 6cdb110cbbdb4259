import random
import ../samples { any_area, cut_out, painting }

test "a crop has the very masks that its pixels have as a picture" (seed: u32) {
  picture = painting(seed)
  var rng = random.new(seed)
  for _ in 0..10 {
    area = any_area(picture, edit rng)
    expect Scan(picture).crop(area) == Scan(cut_out(picture, area))
  }
}

test "a crop can start at any column, and end on either side of a strip's edge" {
  var rng = random.new(1)
  alpha = List.filled_by(194 * 3, _ => [u8(0), 128, 255][rng.below(3)])
  (picture, width) = (Picture { width: 194, height: 3, alpha }, each(1, 63, 64, 65, 128, 129))
  for left in 0..=picture.width - width {
    area = Area { left, top: 1, right: left + width, bottom: 3 }
    expect Scan(picture).crop(area) == Scan(cut_out(picture, area))
  }
}
