// Cuts a sheet into frames of one size.
must not panic

import ./area { Area }
import ./frame { Frame }
import ./scans { Scan }

type Length = Int where it >= 1

// The size of each frame.
pub data Grid { width: Length, height: Length }

pub Grid is Shown {
  fn text(self) -> Text { "{@width}x{@height}" }
}

pub Grid is FromText {
  misfit = "must be two whole numbers from 1 up, such as 32x48"

  fn read(text: Str) -> Grid? {
    (width, height) = text.cut('x')
    Grid { width: try read_length(width), height: try read_length(try height) }
  }
}

fn read_length(digits: Str) -> Length? {
  if digits.is_empty() or not digits.bytes.all(byte => byte.is_digit()) { return none }

  // A number that's too long for an Int acts just like the largest: no picture has room for it.
  Length.of(digits.to_int() else Int.max_value())
}

pub type GridError = no_whole_frame | left_over(x: Int, y: Int)

pub fn GridError.message(self) -> Text {
  match self {
    :no_whole_frame => "the picture is too small for a whole frame"
    :left_over(x, y) => "the visible pixel at {x},{y} is in no frame, so the grid may be wrong"
  }
}

// Whether a pixel is visible, but is right of the last whole frame or below it.
spec fn Grid.is_left_over(self, sheet: Scan, x: Int, y: Int) -> Bool {
  sheet.is_visible(x, y)
    and (x >= sheet.width - sheet.width % @width or y >= sheet.height - sheet.height % @height)
}

// Returns the frames in reading order.
pub fn Grid.frames(self, sheet: Scan) -> List<Frame> {
  claim (fails :no_whole_frame) == (sheet.width < @width or sheet.height < @height)
  claim if fails :left_over(x, y) {
    @is_left_over(sheet, x, y) and every other_x: Int, other_y: Int {
      if @is_left_over(sheet, other_x, other_y) { y < other_y or (y == other_y and x <= other_x) }
    }
  }

  claim if succeeds {
    every x: Int, y: Int { not @is_left_over(sheet, x, y) }
  }

  claim if succeeds {
    every frame in result { frame.fits(sheet) }
  }

  claim if succeeds {
    result.size == (sheet.width / @width) * (sheet.height / @height) and every i, frame in result {
      frame.width == @width
        and frame.height == @height
        and frame.left == i % (sheet.width / @width) * @width
        and frame.top == i / (sheet.width / @width) * @height
        and not frame.is_rotated
        and frame.offset_x == 0
        and frame.offset_y == 0
    }
  }

  (columns, rows) = (sheet.width / @width, sheet.height / @height)
  if columns == 0 or rows == 0 { fail GridError.no_whole_frame }

  (right, bottom) = (columns * @width, rows * @height)
  beside = Area { left: right, top: 0, right: sheet.width, bottom }
  below = Area { left: 0, top: bottom, right: sheet.width, bottom: sheet.height }
  if (first_visible(sheet, beside) else first_visible(sheet, below)) is some((x, y)) {
    fail GridError.left_over(x, y)
  }

  List.filled_by(columns * rows, i => Frame {
    name: "{i}",
    left: i % columns * @width,
    top: i / columns * @height,
    width: @width,
    height: @height,
  })
}

// Returns the column and row of the area's first visible pixel, in reading order.
fn first_visible(sheet: Scan, area: Area) -> (Int, Int)? {
  require area.is_within(sheet.whole())
  claim if result is some((x, y)) { area.has(x, y) and sheet.is_visible(x, y) }
  claim every x: Int, y: Int {
    if area.has(x, y) and sheet.is_visible(x, y) {
      result is some((first_x, first_y)) and (first_y < y or (first_y == y and first_x <= x))
    }
  }

  bounds = sheet.visible_bounds(area)
  if bounds.is_empty() { return none }
  (sheet.visible_bounds(Area { ..bounds, bottom: bounds.top + 1 }).left, bounds.top)
}
