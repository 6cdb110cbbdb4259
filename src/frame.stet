// One sprite on a sheet, and where its pixels belong when it's drawn.
must not panic

import ./area { Area }
import ./picture { Edge, Side }
import ./runs { Scan }

// The position and size are as the frame lies on the sheet. A rotated one was turned a quarter
// clockwise to lie there. The offset is of the upright frame, in the artist's untrimmed sprite.
pub data Frame {
  name: Text,
  left: Edge,
  top: Edge,
  width: Side,
  height: Side,
  is_rotated: Bool = false,
  offset_x: Edge = 0,
  offset_y: Edge = 0,
}

// Unlike an Area, this can lie beyond the largest picture, as a large offset may put it.
pub data Place { x: Int, y: Int, width: Int, height: Int }

pub fn Frame.fits(self, sheet: Scan) -> Bool {
  @left + @width <= sheet.width and @top + @height <= sheet.height
}

// Returns the frame's pixels as a picture of their own.
pub fn Frame.cut_from(self, sheet: Scan) -> Scan {
  proved require @fits(sheet)

  sheet.crop(Area { left: @left, top: @top, right: @left + @width, bottom: @top + @height })
}

// `area` is measured from the frame's top left corner, as it lies.
pub fn Frame.place_in_sprite(self, area: Area) -> Place {
  upright = if @is_rotated {
    Place { x: area.top, y: @width - area.right, width: area.height(), height: area.width() }
  } else {
    Place { x: area.left, y: area.top, width: area.width(), height: area.height() }
  }

  Place { ..upright, x: @offset_x + upright.x, y: @offset_y + upright.y }
}
