// Pictures for the tests of every module.
import random
import ./area { Area }
import ./cover { Rectangle }
import ./picture { Picture, Side }

// Draws a picture from rows of text, in which '.' is clear, '#' is solid and '+' is translucent.
pub fn sketch(rows: [Str]) -> Picture {
  alpha = rows.join("").bytes.map(mark => match mark {
    '.' => u8(0)
    '#' => u8(255)
    '+' => u8(128)
    else => panic("a sketch has only '.', '#' and '+'")
  })

  Picture { width: rows[0].size, height: rows.size, alpha }
}

// A picture whose pixels all have one opacity.
pub fn uniform(width: Side, height: Side, alpha: u8) -> Picture {
  Picture { width, height, alpha: List.filled(width * height, alpha) }
}

// Returns the picture as a binary PGM file.
pub fn pgm_of(picture: Picture) -> List<u8> {
  concat(["P5 {picture.width} {picture.height} 255\n", picture.alpha])
}

// The bytes on both sides of each boundary between opacities, and of the sign bit.
pub table Shade | alpha: u8 {
  clear         | 0
  faint         | 1
  under_half    | 127
  over_half     | 128
  nearly_solid  | 254
  solid         | 255
}

type Small = Int where 0 <= it < 12

pub data Stamp { x: Small, y: Small, width: Small, height: Small, shade: Shade }

// A generated picture: overlapping boxes on a plain background.
pub data Collage { last_column: Small, last_row: Small, background: Shade, stamps: List<Stamp> }

pub fn Collage.picture(self) -> Picture {
  (width, height) = (@last_column + 1, @last_row + 1)
  var alpha = List.filled(width * height, @background.alpha)
  for stamp in @stamps {
    for y in stamp.y..min(stamp.y + stamp.height + 1, height) {
      for x in stamp.x..min(stamp.x + stamp.width + 1, width) {
        alpha[y * width + x] = stamp.shade.alpha
      }
    }
  }

  Picture { width, height, alpha }
}

// A generated picture that's larger than a mask or a vector: boxes, ovals, slanted bands and noise.
// Half are mirrored, so that many choices tie.
pub fn painting(seed: u32) -> Picture {
  var rng = random.new(seed)
  (width, height) =
    (1 + rng.below([9, 70, 200][rng.below(3)]), 1 + rng.below([9, 70][rng.below(2)]))
  var alpha = List.filled(width * height, [u8(0), 0, 128, 255][rng.below(4)])
  for _ in 0..rng.below(12) {
    (shape, paint) = (rng.below(7), [u8(0), 1, 254, 255, 255][rng.below(5)])
    (middle_x, middle_y) = (rng.below(width), rng.below(height))
    (reach_x, reach_y) = (1 + rng.below(width), 1 + rng.below(height))
    for y in max(middle_y - reach_y, 0)..min(middle_y + reach_y, height) {
      for x in max(middle_x - reach_x, 0)..min(middle_x + reach_x, width) {
        (u, v) = (100 * (x - middle_x) / reach_x, 100 * (y - middle_y) / reach_y)
        is_painted = match shape {
          0 | 1 => true
          2 | 3 => u * u + v * v < 10_000
          4 => (u - v).abs() < 40
          5 => (u + v).abs() < 40
          else => rng.below(8) == 0
        }

        if is_painted { alpha[y * width + x] = paint }
      }
    }
  }

  if rng.below(2) == 0 {
    for y in 0..height {
      for x in 0..width {
        alpha[y * width + x] = alpha[min(y, height - 1 - y) * width + min(x, width - 1 - x)]
      }
    }
  }

  Picture { width, height, alpha }
}

// A picture that's `length` pixels wide or tall, and only a few the other way. It's a slice of a
// painting, with one column drawn out so that there's detail at both ends.
pub fn ribbon(seed: u32, length: Int, is_upright: Bool) -> Picture {
  source = painting(seed)
  breadth = min(source.height, 5)
  (top, stretched) = ((source.height - breadth) / 2, random.new(seed).below(source.width))
  (width, height) = if is_upright { (breadth, length) } else { (length, breadth) }
  alpha = List.filled_by(width * height, i => {
    (along, across) = if is_upright { (i / width, i % width) } else { (i % width, i / width) }
    x = max(min(along, stretched), along - (length - source.width))
    source.alpha[(top + across) * source.width + x]
  })

  Picture { width, height, alpha }
}

// Returns a part of the picture that isn't empty.
pub fn any_area(picture: Picture, edit rng: random.Rng) -> Area {
  (left, top) = (rng.below(picture.width), rng.below(picture.height))
  right = left + 1 + rng.below(picture.width - left)
  Area { left, top, right, bottom: top + 1 + rng.below(picture.height - top) }
}

// Copies a part of the picture, a pixel at a time.
pub fn cut_out(picture: Picture, area: Area) -> Picture {
  (width, height) = (area.width(), area.height())
  alpha = List.filled_by(width * height, i => {
    picture.alpha[(area.top + i / width) * picture.width + area.left + i % width]
  })

  Picture { width, height, alpha }
}

// Draws the rectangles a pixel at a time, and checks the spec's rules.
pub fn expect_valid_cover(picture: Picture, budget: Int, rectangles: [Rectangle]) {
  expect rectangles.size <= budget
  var times_drawn = List.filled(picture.alpha.size, 0)
  for rectangle in rectangles {
    area = rectangle.area
    expect area.left < area.right <= picture.width and area.top < area.bottom <= picture.height
    var is_opaque = true
    for y in area.top..area.bottom {
      for x in area.left..area.right {
        times_drawn[y * picture.width + x] += 1
        if picture.alpha[y * picture.width + x] != 255 { is_opaque = false }
      }
    }

    expect rectangle.is_solid == is_opaque
  }

  for at, alpha in picture.alpha {
    expect times_drawn[at] == 1 or (times_drawn[at] == 0 and alpha == 0)
  }
}

// What it costs to draw the visible pixels of `area` as one rectangle, found a pixel at a time.
pub fn plain_cost(picture: Picture, area: Area) -> Int {
  var xs = List<Int>(), ys = List<Int>(), opaque = 0
  for y in area.top..area.bottom {
    for x in area.left..area.right {
      alpha = picture.alpha[y * picture.width + x]
      if alpha > 0 {
        xs.push(x)
        ys.push(y)
      }

      if alpha == 255 { opaque += 1 }
    }
  }

  pixels = span(xs) * span(ys)
  if opaque == pixels { pixels } else { 2 * pixels }
}

fn span(positions: [Int]) -> Int { (positions.max() else -1) - (positions.min() else 0) + 1 }
