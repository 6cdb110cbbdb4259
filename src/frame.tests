import ./picture { Picture }
import ./plan { plan }
import ./samples { Collage, sketch }

// The bottom row becomes the left column.
fn turned_clockwise(picture: Picture) -> Picture {
  var alpha = List<u8>()
  for x in 0..picture.width {
    for y in reverse 0..picture.height { alpha.push(picture.alpha[y * picture.width + x]) }
  }

  Picture { width: picture.height, height: picture.width, alpha }
}

expect turned_clockwise(sketch(["#+.", "..."])) == sketch([".#", ".+", ".."])

test "the rectangles rebuild the upright sprite" (collage: Collage, offset: (u8, u8), extra: u8) {
  (sprite, is_rotated) = (collage.picture(), each(false, true))
  lying = if is_rotated { turned_clockwise(sprite) } else { sprite }
  frame = Frame {
    name: "",
    left: 5,
    top: 7,
    width: lying.width,
    height: lying.height,
    is_rotated,
    offset_x: offset.0,
    offset_y: offset.1,
  }

  places = plan(Scan(lying), Int(extra) + 1).map(each => frame.place_in_sprite(each.area))
  var times_drawn = List.filled(sprite.alpha.size, 0)
  for place in places {
    (left, top) = (place.x - offset.0, place.y - offset.1)
    expect 0 <= left and left + place.width <= sprite.width
    for y in top..top + place.height {
      for x in left..left + place.width { times_drawn[y * sprite.width + x] += 1 }
    }
  }

  for at, alpha in sprite.alpha {
    expect times_drawn[at] == 1 or (times_drawn[at] == 0 and alpha == 0)
  }
}

test "a frame may touch the sheet's edges, but not cross them" {
  sheet = Scan(sketch(["...", ".+#"]))
  frame = Frame { name: "", left: 1, top: 1, width: 2, height: 1 }
  expect frame.fits(sheet) and frame.cut_from(sheet) == Scan(sketch(["+#"]))
  expect not Frame { ..frame, width: 3 }.fits(sheet) and not Frame { ..frame, top: 2 }.fits(sheet)
}

test "the groups have every frame in order, and never two large ones" (sizes: List<(u8, u8)>) {
  frames = List.filled_by(sizes.size, i => {
    Frame { name: "{i}", left: 0, top: 0, width: Int(sizes[i].0) + 1, height: Int(sizes[i].1) + 1 }
  })

  groups = in_groups(frames)
  expect groups.flat_map(group => group.list()) == frames
  expect groups.all(group => group.count(frame => frame.width * frame.height >= group_pixels) <= 1)
}
