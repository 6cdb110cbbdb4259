// Spreads the visible pixels by one step, of which src/margin.stet takes a few to make a margin.
part of scans

// How far pixels are spread at once. It's less than a strip, so only the next strips can reach one.
pub type Step = Int where 0 < it < strip_width

// Makes a clear pixel translucent if there's a visible one just `step` away, in any of the eight
// directions.
pub simd fn Scan.spread(edit self, step: Step) {
  claim @width == old @width and @height == old @height
  claim every x in 0..@width {
    every y in 0..@height {
      @is_visible(x, y) == (old self).is_visible_around(x, y, step)
        and (@opacity_at(x, y) == :solid) == ((old self).opacity_at(x, y) == :solid)
    }
  }

  var spread = List.filled(@visible.size, u64(0)), across = List.filled(@height, u64(0))
  for strip in 0..(@width + strip_width - 1) / strip_width {
    invariant every i in 0..spread.size {
      every j in 0..strip_width {
        has_bit(spread[i], j) == (i < strip * @height and @is_in_spread(step, i, j))
      }
    }

    @spread_across(strip, step, edit across)
    spread_down(across, step, edit spread[strip * @height..strip * @height + @height])
  }

  prove is_tidy(spread, @solid, @width, @height)

  @visible = spread
}

// Whether this pixel is visible, or one of the eight that are `step` away.
pub spec fn Scan.is_visible_around(self, x: Int, y: Int, step: Int) -> Bool {
  @is_visible_across(x, y - step, step)
    or @is_visible_across(x, y, step)
    or @is_visible_across(x, y + step, step)
}

spec fn Scan.is_visible_across(self, x: Int, y: Int, step: Int) -> Bool {
  @is_visible(x - step, y) or @is_visible(x, y) or @is_visible(x + step, y)
}

// Fills in one strip's masks, with what's visible spread `step` to the left and to the right.
inline fn Scan.spread_across(self, strip: Int, step: Step, edit into: [u64]) {
  require 0 <= strip, strip * strip_width < @width, into.size == @height
  claim every y in 0..@height {
    every j in 0..strip_width {
      has_bit(into[y], j)
        == (strip * strip_width + j < @width
          and @is_visible_across(strip * strip_width + j, y, step))
    }
  }

  (start, columns) = (strip * @height, @width - strip * strip_width)
  inside = columns_mask(0, columns)
  for y in 0..@height {
    mask = @visible[start + y]
    left = if strip > 0 { @visible[start - @height + y] } else { 0 }
    right = if columns > strip_width { @visible[start + @height + y] } else { 0 }
    into[y] = (joined(left, mask, strip_width - step) | mask | joined(mask, right, step)) & inside
  }
}

// Fills in one strip's masks, with `rows` spread `step` up and down.
inline fn spread_down(rows: [u64], step: Step, edit into: [u64]) {
  require into.size == rows.size
  claim every y in 0..rows.size {
    into[y] == (rows[y] | (rows.get(y - step) else 0) | (rows.get(y + step) else 0))
  }

  for y in 0..rows.size { into[y] = rows[y] }
  for y in step..rows.size { into[y] |= rows[y - step] }
  for y in 0..rows.size - step { into[y] |= rows[y + step] }
}
