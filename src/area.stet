// Upright boxes of pixels.
import ./picture { Edge, max_side }

// The pixels from `left` and `top` up to, but not including, `right` and `bottom`.
pub data Area { left: Edge, top: Edge, right: Edge, bottom: Edge }

// This is inside out, so that its union with any other area is that area.
pub const nowhere = Area { left: max_side, top: max_side, right: 0, bottom: 0 }

pub fn Area.width(self) -> Int { @right - @left }

pub fn Area.height(self) -> Int { @bottom - @top }

pub fn Area.is_empty(self) -> Bool { @right <= @left or @bottom <= @top }

pub fn Area.pixels(self) -> Int {
  if @is_empty() { 0 } else { @width() * @height() }
}

pub spec fn Area.has(self, x: Int, y: Int) -> Bool { @left <= x < @right and @top <= y < @bottom }

pub fn Area.is_within(self, outer: Area) -> Bool {
  outer.left <= @left and @right <= outer.right and outer.top <= @top and @bottom <= outer.bottom
}

// Returns the smallest area that has both of these in it.
pub fn Area.union(self, other: Area) -> Area {
  Area {
    left: min(@left, other.left),
    top: min(@top, other.top),
    right: max(@right, other.right),
    bottom: max(@bottom, other.bottom),
  }
}

// Swaps rows with columns.
pub fn Area.transposed(self) -> Area {
  Area { left: @top, top: @left, right: @bottom, bottom: @right }
}
