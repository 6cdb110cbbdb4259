import random
import ./picture { Opacity, Picture, opacity_of }
import ./plain/blocks as plain
import ./plain/runs as plain_runs
import ./samples { Collage, any_area, painting, sketch }

// Finds it both ways: in the picture's list, and by stacking just the area's runs.
fn largest_block(scan: Scan, area: Area, is_solid: Bool) -> Area {
  var listed = Blocks(scan, scan.whole(), is_solid)
  var unlisted = Blocks { ..listed, listing: none }
  block = listed.largest(scan, area)
  expect unlisted.largest(scan, area) == block
  block
}

fn is_all(picture: Picture, area: Area, opacity: Opacity) -> Bool {
  for y in area.top..area.bottom {
    for x in area.left..area.right {
      if opacity_of(picture.alpha[y * picture.width + x]) != opacity { return false }
    }
  }

  true
}

// Tries every box in `area`.
fn plain_largest_pixels(picture: Picture, area: Area, opacity: Opacity) -> Int {
  var most = 0
  for top in area.top..area.bottom {
    for bottom in top + 1..=area.bottom {
      for left in area.left..area.right {
        for right in left + 1..=area.right {
          if not is_all(picture, Area { left, top, right, bottom }, opacity) { break }
          most = max(most, (right - left) * (bottom - top))
        }
      }
    }
  }

  most
}

test "the largest block of a diamond is neither its widest nor its tallest" {
  scan = Scan(sketch(["..#..", ".###.", "#####", ".###.", "..#.."]))
  expect largest_block(scan, scan.whole(), true) == Area { left: 1, top: 1, right: 4, bottom: 4 }
  expect largest_block(scan, Area { left: 1, top: 1, right: 4, bottom: 4 }, false).is_empty()
}

test "no block is larger than the one found" (collage: Collage, is_solid: Bool, inset: Bool) {
  scan = Scan(collage.picture())
  margin = Int(inset)
  area = Area {
    left: margin,
    top: margin,
    right: scan.width - margin,
    bottom: scan.height - margin,
  }

  if area.is_empty() { return }
  opacity: Opacity = if is_solid { :solid } else { :clear }
  block = largest_block(scan, area, is_solid)
  expect block.pixels() == plain_largest_pixels(collage.picture(), area, opacity)
  expect is_all(collage.picture(), block, opacity) and area.union(block) == area
}

test "any area gets the plain search's block, even where several tie" (seed: u32, is_solid: Bool) {
  picture = painting(seed)
  (scan, plain_scan) = (Scan(picture), plain_runs.Scan(picture))
  var rng = random.new(seed)
  for _ in 0..5 {
    area = any_area(picture, edit rng)
    expect largest_block(scan, area, is_solid)
      == plain.largest_block(plain_scan, area, if is_solid { :solid } else { :clear })
  }
}

test "a picture is searched without a list if it's too wide, or has too many blocks" {
  (width, height) = each((32_769, 2), (256, 193))
  var alpha = List.filled_by(width * height, i => u8(255 * ((i % width + i / width) % 2)))
  alpha[alpha.size - 3..].fill(255)
  scan = Scan(Picture { width, height, alpha })
  var blocks = Blocks(scan, scan.whole(), true)
  expect blocks.listing is none
  expect blocks.largest(scan, scan.whole())
    == Area { left: width - 3, top: height - 1, right: width, bottom: height }
}

test "a pyramid on a comb isn't listed again for every tooth" {
  (width, height) = (128, 65)
  alpha = List.filled_by(width * height, i => {
    (x, y) = (i % width, i / width)
    u8(255 * Int(if y < 64 { (x - 64).abs() <= y } else { x % 2 == 0 }))
  })

  scan = Scan(Picture { width, height, alpha })
  expect Blocks(scan, scan.whole(), true).listing is some(listing) and listing.count < 4 * width
}
