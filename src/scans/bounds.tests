import random
import ../plain/plan { trim }
import ../plain/runs as plain
import ../samples { any_area, painting }

test "any area has the plain scan's bounds, and is solid only if that says so" (seed: u32) {
  picture = painting(seed)
  (scan, plain_scan) = (Scan(picture), plain.Scan(picture))
  var rng = random.new(seed)
  for _ in 0..20 {
    area = any_area(picture, edit rng)
    (bounds, expected) = (scan.visible_bounds(area), trim(plain_scan, area))
    expect bounds == (expected?.area else nowhere)
    if expected is some(rectangle) { expect scan.is_solid(bounds) == rectangle.is_solid }
  }
}
