import ./picture { Picture, opacity_of }
import ./samples { Collage, sketch }

fn is_all(picture: Picture, area: Area, opacity: Opacity) -> Bool {
  for y in area.top..area.bottom {
    for x in area.left..area.right {
      if opacity_of(picture.alpha[y * picture.width + x]) != opacity { return false }
    }
  }

  true
}

// Tries every box in `area`.
fn plain_largest_pixels(picture: Picture, area: Area, opacity: Opacity) -> Int {
  var most = 0
  for top in area.top..area.bottom {
    for bottom in top + 1..=area.bottom {
      for left in area.left..area.right {
        for right in left + 1..=area.right {
          if not is_all(picture, Area { left, top, right, bottom }, opacity) { break }
          most = max(most, (right - left) * (bottom - top))
        }
      }
    }
  }

  most
}

test "the largest block of a diamond is neither its widest nor its tallest" {
  scan = Scan(sketch(["..#..", ".###.", "#####", ".###.", "..#.."]))
  expect largest_block(scan, scan.whole(), :solid) == Area { left: 1, top: 1, right: 4, bottom: 4 }
  expect largest_block(scan, scan.whole(), :translucent).is_empty()
}

test "no block is larger than the one found" (collage: Collage, opacity: Opacity, inset: Bool) {
  scan = Scan(collage.picture())
  margin = Int(inset)
  area = Area {
    left: margin,
    top: margin,
    right: scan.picture.width - margin,
    bottom: scan.picture.height - margin,
  }

  if area.is_empty() { return }
  block = largest_block(scan, area, opacity)
  expect block.pixels() == plain_largest_pixels(scan.picture, area, opacity)
  expect is_all(scan.picture, block, opacity) and area.union(block) == area
}
