// One sprite on a sheet, and where its pixels belong when it's drawn.
must not panic

import ./area { Area }
import ./picture { Edge, Side }
import ./scans { Scan }

const group_pixels = 64 * 64

// The position and size are as the frame lies on the sheet. A rotated one was turned a quarter
// clockwise to lie there. The offset is of the upright frame, in the artist's untrimmed sprite.
pub data Frame {
  name: Text,
  left: Edge,
  top: Edge,
  width: Side,
  height: Side,
  is_rotated: Bool = false,
  offset_x: Edge = 0,
  offset_y: Edge = 0,
}

// Unlike an Area, this can lie beyond the largest picture, as a large offset may put it.
pub data Place { x: Int, y: Int, width: Int, height: Int }

pub spec fn Place.has(self, x: Int, y: Int) -> Bool {
  @x <= x < @x + @width and @y <= y < @y + @height
}

pub fn Frame.fits(self, sheet: Scan) -> Bool {
  @left + @width <= sheet.width and @top + @height <= sheet.height
}

// Whether `scan` has just this frame's pixels, as they lie on the sheet.
pub spec fn Frame.is_shown_by(self, scan: Scan, sheet: Scan) -> Bool {
  scan.width == @width and scan.height == @height and every x in 0..@width {
    every y in 0..@height {
      scan.opacity_at(x, y) == sheet.opacity_at(@left + x, @top + y)
    }
  }
}

// Returns the frame's pixels as a picture of their own.
pub fn Frame.cut_from(self, sheet: Scan) -> Scan {
  proved require @fits(sheet)
  claim @is_shown_by(result, sheet)

  sheet.crop(Area { left: @left, top: @top, right: @left + @width, bottom: @top + @height })
}

// Where a pixel of the untrimmed sprite lies, from the frame's top left corner. A quarter turn
// clockwise takes the top row to the right column, and the left column to the top row.
pub spec fn Frame.lying_x(self, x: Int, y: Int) -> Int {
  if @is_rotated { @width - 1 - (y - @offset_y) } else { x - @offset_x }
}

pub spec fn Frame.lying_y(self, x: Int, y: Int) -> Int {
  if @is_rotated { x - @offset_x } else { y - @offset_y }
}

// `area` is measured from the frame's top left corner, as it lies.
pub fn Frame.place_in_sprite(self, area: Area) -> Place {
  claim every x: Int, y: Int { result.has(x, y) == area.has(@lying_x(x, y), @lying_y(x, y)) }

  upright = if @is_rotated {
    Place { x: area.top, y: @width - area.right, width: area.height(), height: area.width() }
  } else {
    Place { x: area.left, y: area.top, width: area.width(), height: area.height() }
  }

  Place { ..upright, x: @offset_x + upright.x, y: @offset_y + upright.y }
}

// Divides the frames into groups that are worth handing to a core. A large frame ends its group.
pub fn in_groups(frames: [Frame]) -> List<[Frame]> {
  var groups = List<[Frame]>(), start = 0, pixels = 0
  for at, frame in frames {
    pixels += frame.width * frame.height
    if pixels < group_pixels and at + 1 < frames.size { continue }

    groups.push(frames[start..at + 1])
    start = at + 1
    pixels = 0
  }

  groups
}
