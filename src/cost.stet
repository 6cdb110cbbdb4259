// What rectangles cost to draw, and what a split would save.
must not panic

import ./cover { Split }
import ./scans { max_pixels }

// Blending reads the screen as well as writing it.
const solid_pixel_cost = 1
pub const blended_pixel_cost = 2

pub fn pixel_cost(is_solid: Bool) -> Int {
  if is_solid { solid_pixel_cost } else { blended_pixel_cost }
}

// A split, how much cheaper it would make the drawing, and how many rectangles it would add.
pub data Offer { split: Split, saving: Saving, added: Added }

// These are wider than any real offer needs, and only have to keep products from overflowing.
type Saving = Int where -16 * max_pixels <= it <= 16 * max_pixels
type Added = Int where -4 <= it <= 4

// Whether this offer saves more than the other for each rectangle that it adds.
pub fn Offer.beats(self, other: Offer) -> Bool { @saving * other.added > other.saving * @added }

pub fn better(first: Offer?, second: Offer?) -> Offer? {
  old_offer = first else return second
  if second is some(offer) and offer.beats(old_offer) { offer } else { old_offer }
}
