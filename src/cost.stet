// What rectangles cost to draw, and what a split would save.
import ./area { Area, nowhere }
import ./cover { Rectangle, Split }
import ./runs { Scan }

// Blending reads the screen as well as writing it.
const solid_pixel_cost = 1
pub const blended_pixel_cost = 2

pub fn pixel_cost(is_solid: Bool) -> Int {
  if is_solid { solid_pixel_cost } else { blended_pixel_cost }
}

pub fn cost_of(rectangle: Rectangle) -> Int {
  rectangle.area.pixels() * pixel_cost(rectangle.is_solid)
}

// Visible runs that have been merged, as they would be into one rectangle. `solid_pixels` only
// counts parts that are all solid, since no other can be in a solid rectangle.
pub data Group { bounds: Area = nowhere, solid_pixels: Int = 0 }

// Merges the visible runs inside `area`.
pub fn Group.of(scan: Scan, area: Area) -> Group {
  bounds = scan.visible_bounds(area)
  is_solid = not bounds.is_empty() and scan.is_solid(bounds)
  Group { bounds, solid_pixels: if is_solid { bounds.pixels() } else { 0 } }
}

pub fn Group.merge(edit self, other: Group) {
  @bounds = @bounds.union(other.bounds)
  @solid_pixels += other.solid_pixels
}

pub fn Group.cost(self) -> Int {
  cost_of(Rectangle { area: @bounds, is_solid: @solid_pixels == @bounds.pixels() })
}

// A split, how much cheaper it would make the drawing, and how many rectangles it would add.
pub data Offer { split: Split, saving: Int, added: Int }

// Whether this offer saves more than the other for each rectangle that it adds.
pub fn Offer.beats(self, other: Offer) -> Bool { @saving * other.added > other.saving * @added }

pub fn better(first: Offer?, second: Offer?) -> Offer? {
  old_offer = first else return second
  if second is some(offer) and offer.beats(old_offer) { offer } else { old_offer }
}
