import ./plan { plan }
import ./samples { Collage }

test "the tally agrees with a count of what happens to each pixel" (collage: Collage, extra: u8) {
  picture = collage.picture()
  rectangles = plan(Scan(picture), Int(extra) + 1)
  var counted = Tally {}
  for y in 0..picture.height {
    for x in 0..picture.width {
      drawn_by = rectangles.first_where(each => {
        each.area.left <= x < each.area.right and each.area.top <= y < each.area.bottom
      })

      match drawn_by {
        some(rectangle) if rectangle.is_solid => counted.solid += 1
        some(_) => counted.blended += 1
        none => counted.saved += 1
      }
    }
  }

  expect Tally.of(Scan(picture), rectangles) == counted
}

test "a picture with something to draw never saves 100%" {
  expect Tally { blended: 1, saved: 99_999 }.summary().contains("(99.9%)")
}
