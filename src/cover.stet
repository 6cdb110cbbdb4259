// The rectangles that cover a picture. Only this module can make or change them, so the rules hold
// whichever splits are chosen.
import ./area { Area }
import ./runs { Scan }

pub type Budget = Int where it >= 1

// A solid rectangle can be drawn without blending.
pub data Rectangle { area: Area, is_solid: Bool }

// Divides an area into a core and the four sides around it. The area's corners each go to the side
// above or below the core if their flag is set, and otherwise to the side that's left or right of
// it. A straight cut is a split whose core reaches three of the area's edges.
pub data Split { core: Area, corners: Corners }

pub data Corners {
  top_left: Bool = true,
  top_right: Bool = true,
  bottom_left: Bool = true,
  bottom_right: Bool = true,
}

pub type Cover {
  scan: read Scan,
  pub readonly budget: Budget,
  pub readonly rectangles: List<Rectangle>,
}

// Starts with one rectangle around all that's visible, or with none if nothing is.
pub fn Cover.new(scan: Scan, budget: Budget) -> Cover {
  var rectangles = List<Rectangle>()
  if trim(scan, scan.whole()) is some(rectangle) { rectangles.push(rectangle) }
  Cover { scan, budget, rectangles }
}

// How many more rectangles the budget allows.
pub fn Cover.spare(self) -> Int { @budget - @rectangles.size }

// Replaces a rectangle with one for each part that has something visible. The first takes its
// index, and the others go at the end. Returns false, and changes nothing, if they're over budget.
pub fn Cover.split(edit self, index: Int, split: Split) -> Bool {
  pieces = trim_parts(@scan, @rectangles[index].area, split)
  if pieces.size - 1 > @spare() { return false }
  @rectangles[index] = pieces[0]
  @rectangles.extend(pieces[1..])
  true
}

fn trim_parts(scan: Scan, area: Area, split: Split) -> List<Rectangle> {
  var pieces = List<Rectangle>()
  for part in split.parts(area) {
    if trim(scan, part) is some(piece) { pieces.push(piece) }
  }

  pieces
}

// Returns the core, and then the sides above, below, left and right of it. A side may be empty.
fn Split.parts(self, area: Area) -> [Area; 5] {
  require area.left <= @core.left <= @core.right <= area.right
  require area.top <= @core.top <= @core.bottom <= area.bottom

  above = Area {
    left: if @corners.top_left { area.left } else { @core.left },
    top: area.top,
    right: if @corners.top_right { area.right } else { @core.right },
    bottom: @core.top,
  }

  below = Area {
    left: if @corners.bottom_left { area.left } else { @core.left },
    top: @core.bottom,
    right: if @corners.bottom_right { area.right } else { @core.right },
    bottom: area.bottom,
  }

  left = Area {
    left: area.left,
    top: if @corners.top_left { @core.top } else { area.top },
    right: @core.left,
    bottom: if @corners.bottom_left { @core.bottom } else { area.bottom },
  }

  right = Area {
    left: @core.right,
    top: if @corners.top_right { @core.top } else { area.top },
    right: area.right,
    bottom: if @corners.bottom_right { @core.bottom } else { area.bottom },
  }

  [@core, above, below, left, right]
}

// Returns the smallest rectangle that has every visible pixel of `area`, if there are any.
fn trim(scan: Scan, area: Area) -> Rectangle? {
  bounds = scan.visible_bounds(area)
  if bounds.is_empty() { return none }
  Rectangle { area: bounds, is_solid: scan.is_solid(bounds) }
}
