// Cuts a frame's masks out of its sheet's.
part of scans

// Returns the scan that the pixels of `area` would have as a picture of their own.
pub simd fn Scan.crop(self, area: Area) -> Scan {
  require area.is_within(@whole()), not area.is_empty()
  claim result.is_crop_of(self, area)

  Scan {
    width: area.width(),
    height: area.height(),
    visible: crop_masks(@visible, @height, area),
    solid: crop_masks(@solid, @height, area),
  }
}

// So nothing that's worked out from a crop can tell it from a separate picture of the same pixels.
pub proof fn crop_is_like_a_picture(sheet: Scan, area: Area, separate: Scan) {
  require area.is_within(sheet.whole()), not area.is_empty(), separate.is_crop_of(sheet, area)
  claim sheet.crop(area) == separate

  same_pixels_have_same_masks(sheet.crop(area), separate)
}

pub spec fn Scan.is_crop_of(self, sheet: Scan, area: Area) -> Bool {
  @width == area.right - area.left and @height == area.bottom - area.top and every x in 0..@width {
    every y in 0..@height {
      @opacity_at(x, y) == sheet.opacity_at(area.left + x, area.top + y)
    }
  }
}

// `plane` has `height` masks for each strip. Nothing from outside `area` is kept, even in the bits
// beyond its right edge.
inline fn crop_masks(plane: [u64], height: Side, area: Area) -> List<u64> {
  require not area.is_empty(), area.bottom <= height
  require (area.right - 1) / strip_width * height + height <= plane.size
  claim result.size == mask_count(area.width(), area.height())
  claim every i in 0..result.size {
    every j in 0..strip_width {
      has_bit(result[i], j) == is_in_crop(plane, height, area, i, j)
    }
  }

  claim has_columns(result, plane, height, area, area.width())

  var cropped = List.filled(mask_count(area.width(), area.height()), u64(0))
  for strip in 0..(area.width() + strip_width - 1) / strip_width {
    invariant every i in 0..cropped.size {
      every j in 0..strip_width {
        has_bit(cropped[i], j)
          == (i < strip * area.height() and is_in_crop(plane, height, area, i, j))
      }
    }

    (left, start) = (area.left + strip * strip_width, strip * area.height())
    columns = min(area.right - left, strip_width)
    crop_strip(plane, height, left, area.top, columns, edit cropped[start..start + area.height()])
  }

  cropped
}

// Fills in one strip's masks, for `columns` pixels from column `left` of each row from `top` on.
inline fn crop_strip(
  plane: [u64],
  height: Side,
  left: Edge,
  top: Edge,
  columns: Int,
  edit into: [u64],
) {
  require 0 < columns <= strip_width, top + into.size <= height
  require (left + columns - 1) / strip_width * height + height <= plane.size
  claim every y in 0..into.size {
    every j in 0..strip_width {
      has_bit(into[y], j) == (j < columns and is_set(plane, height, left + j, top + y))
    }
  }

  // The columns come from two neighboring strips, or else these are the same one.
  first = left / strip_width * height + top
  last = (left + columns - 1) / strip_width * height + top
  inside = columns_mask(0, columns)
  for y in 0..into.size {
    into[y] = joined(plane[first + y], plane[last + y], left % strip_width) & inside
  }
}
