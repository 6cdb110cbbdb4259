// The rectangles that cover a picture. Only this module can make or change them, so the rules hold
// whichever splits are chosen.
must not panic

import ./area { Area, nowhere }
import ./scans { Scan, is_opaque, is_trimmed, keeps_visible }

pub type Budget = Int where it >= 1

// A solid rectangle can be drawn without blending.
pub data Rectangle { area: Area, is_solid: Bool }

// Divides an area into a core and the four sides around it. The area's corners each go to the side
// above or below the core if their flag is set, and otherwise to the side that's left or right of
// it. A straight cut is a split whose core reaches three of the area's edges.
pub data Split { core: Area, corners: Corners }

pub fn Split.fits(self, area: Area) -> Bool {
  @core.is_within(area) and @core.left <= @core.right and @core.top <= @core.bottom
}

pub data Corners {
  top_left: Bool = true,
  top_right: Bool = true,
  bottom_left: Bool = true,
  bottom_right: Bool = true,
}

// `bounds` is the box around all that's visible.
pub type Cover {
  pub readonly scan: read Scan,
  pub readonly budget: Budget,
  pub readonly bounds: Area,
  pub readonly rectangles: List<Rectangle>,
}
  claim @rectangles.size <= @budget
  claim draws_once(@rectangles, @scan)
  claim every rectangle in @rectangles { rectangle.suits(@scan) }
  claim @bounds.is_within(@scan.whole())
    and every rectangle in @rectangles { rectangle.area.is_within(@bounds) }

// Every visible pixel is drawn exactly once, and no clear one is drawn twice.
pub spec fn draws_once(rectangles: [Rectangle], scan: Scan) -> Bool {
  every x: Int, y: Int {
    times_drawn(rectangles, x, y) == 1
      or (times_drawn(rectangles, x, y) == 0 and scan.opacity_at(x, y) == :clear)
  }
}

pub spec fn times_drawn(rectangles: [Rectangle], x: Int, y: Int) -> Int {
  rectangles.count(rectangle => rectangle.area.has(x, y))
}

// The rectangle is inside the picture, has a visible pixel on each edge, and is only marked solid
// if it's fully opaque.
pub spec fn Rectangle.suits(self, scan: Scan) -> Bool {
  @area.left < @area.right <= scan.width
    and @area.top < @area.bottom <= scan.height
    and is_trimmed(@area, scan)
    and (not @is_solid or is_opaque(@area, scan))
}

// Starts with one rectangle around all that's visible, or with none if nothing is.
pub fn Cover.new(scan: Scan, budget: Budget) -> Cover {
  claim result.scan == scan and result.budget == budget

  first = trim(scan, scan.whole())
    else return Cover { scan, budget, bounds: nowhere, rectangles: [] }
  Cover { scan, budget, bounds: first.area, rectangles: [first] }
}

// How many more rectangles the budget allows.
pub fn Cover.spare(self) -> Int { @budget - @rectangles.size }

// Replaces a rectangle with one for each part that has something visible. The first takes its
// index, and the others go at the end. Returns false, and changes nothing, if they're over budget.
pub fn Cover.split(edit self, index: Int, split: Split) -> Bool {
  require 0 <= index < @rectangles.size, split.fits(@rectangles[index].area)
  claim @scan == old @scan and @budget == old @budget and @bounds == old @bounds
  claim @rectangles.size >= old @rectangles.size
  claim every other in 0..old @rectangles.size {
    other == index or @rectangles[other] == (old @rectangles)[other]
  }

  area = @rectangles[index].area
  pieces = trim_parts(@scan, area, split)
  if pieces.size - 1 > @spare() { return false }
  @rectangles[index] = pieces[0]
  @rectangles.extend(pieces[1..])
  true
}

fn trim_parts(scan: Scan, area: Area, split: Split) -> List<Rectangle> {
  require area.is_within(scan.whole()), split.fits(area)
  claim every piece in result { piece.suits(scan) and piece.area.is_within(area) }
  claim every x: Int, y: Int {
    times_drawn(result, x, y) == Int(area.has(x, y))
      or (times_drawn(result, x, y) == 0 and scan.opacity_at(x, y) == :clear)
  }

  var pieces = List<Rectangle>()
  parts = split.parts(area)
  for i, part in parts {
    invariant every x: Int, y: Int {
      times_drawn(pieces, x, y) <= parts[..i].count(each => each.has(x, y))
        and (times_drawn(pieces, x, y) == parts[..i].count(each => each.has(x, y))
          or scan.opacity_at(x, y) == :clear)
    }

    if trim(scan, part) is some(piece) { pieces.push(piece) }
  }

  pieces
}

// Returns the core, and then the sides above, below, left and right of it. A side may be empty.
fn Split.parts(self, area: Area) -> [Area; 5] {
  require @fits(area)
  claim every part in result { part.is_within(area) }
  claim every x: Int, y: Int { result.count(part => part.has(x, y)) == Int(area.has(x, y)) }

  above = Area {
    left: if @corners.top_left { area.left } else { @core.left },
    top: area.top,
    right: if @corners.top_right { area.right } else { @core.right },
    bottom: @core.top,
  }

  below = Area {
    left: if @corners.bottom_left { area.left } else { @core.left },
    top: @core.bottom,
    right: if @corners.bottom_right { area.right } else { @core.right },
    bottom: area.bottom,
  }

  left = Area {
    left: area.left,
    top: if @corners.top_left { @core.top } else { area.top },
    right: @core.left,
    bottom: if @corners.bottom_left { @core.bottom } else { area.bottom },
  }

  right = Area {
    left: @core.right,
    top: if @corners.top_right { @core.top } else { area.top },
    right: area.right,
    bottom: if @corners.bottom_right { @core.bottom } else { area.bottom },
  }

  [@core, above, below, left, right]
}

// Returns the smallest rectangle that has every visible pixel of `area`, if there are any.
fn trim(scan: Scan, area: Area) -> Rectangle? {
  require area.is_within(scan.whole())
  claim match result {
    some(rectangle) => rectangle.suits(scan)
      and rectangle.area.is_within(area)
      and keeps_visible(rectangle.area, area, scan)
    none => keeps_visible(nowhere, area, scan)
  }

  bounds = scan.visible_bounds(area)
  if bounds.is_empty() { return none }
  Rectangle { area: bounds, is_solid: scan.is_solid(bounds) }
}
