// Finds the largest solid or clear block in an area. The picture's blocks are listed once, and an
// area's largest is then one of those, cut down to the area.
must only panic explicitly

import masks
import ./area { Area, nowhere }
import ./scans { Scan }
import ./towers { Block, Towers }

const lanes = 32

type Position = i16 where it >= 0

// Boxes in the form that vectors want. Spare lanes hold empty boxes, or repeat the last.
data Bundle {
  lefts: [Position; lanes] = [0; lanes],
  tops: [Position; lanes] = [0; lanes],
  rights: [Position; lanes] = [0; lanes],
  bottoms: [Position; lanes] = [0; lanes],
}

// Up to `lanes` bundles. A lane of `hulls` and `largest` sums up each, with the box around its
// blocks and the size of the largest, which lets a search pass over most of them.
data Page { bundles: List<Bundle> = [], hulls: Bundle = Bundle {}, largest: Sizes = [0; lanes] }

data Listing { pages: List<Page> = [], count: Size = 0 }

// A lane that has no bundle can't promise a block.
spec fn Listing.is_sound(self) -> Bool {
  every page in @pages {
    page.bundles.size <= lanes and every k in page.bundles.size..lanes { page.largest[k] == 0 }
  }
}

fn is_small(area: Area) -> Bool { max(area.right, area.bottom) <= i16.max_value() }

// A picture isn't listed if a bundle can't hold its positions, or if the list would be much larger
// than its masks. Each area's runs are then stacked anew.
pub type Blocks {
  pub readonly is_solid: Bool,
  pub readonly bounds: Area,
  towers: Towers,
  listing: Listing?,
}
  claim if @listing is some(listing) { listing.is_sound() and is_small(@bounds) }

// `bounds` has to contain every area that's asked about.
pub fn Blocks.new(scan: Scan, bounds: Area, is_solid: Bool) -> Blocks {
  require bounds.is_within(scan.whole()), not bounds.is_empty()
  claim result.bounds == bounds

  var towers = Towers(), listing: Listing? = none
  if is_small(bounds) {
    listing = Listing {}
    most = 16_384 + bounds.pixels() / 8
    towers.start(scan, bounds, is_solid)
    while edit listing is some(so_far) and towers.find_more(scan) {
      if so_far.count + towers.ended.size <= most {
        so_far.add(towers.ended)
      } else {
        listing = none
      }
    }
  }

  Blocks { is_solid, bounds, towers, listing }
}

// Each call starts a new bundle. The blocks have to be in order of their bottom edge, as
// `Towers.find_more` gives them.
simd fn Listing.add(edit self, blocks: [Block]) {
  proved require @is_sound(), @count + blocks.size <= 1 << 32
  proved require every block in blocks {
    max(max(block.left, block.right), max(block.top, block.bottom)) <= i16.max_value()
  }

  claim @is_sound()

  @count += blocks.size
  for group in blocks.chunks(lanes) {
    var bundle = Bundle {}
    if group.size == lanes {
      for k in 0..lanes { bundle.set(k, group[k]) }
    } else {
      // Repeating the last block, unlike an empty box, leaves the box around them all as it is.
      for k in 0..lanes { bundle.set(k, group[min(k, group.size - 1)]) }
    }

    if @pages.is_empty() or @pages[@pages.size - 1].bundles.size == lanes { @pages.push(Page {}) }
    edit page = @pages[@pages.size - 1]
    lane = page.bundles.size
    if lane == 0 { page.bundles.reserve_exact(lanes) }
    page.bundles.push(bundle)
    var left = i16.max_value(), top = i16.max_value(), right = i16(0)
    for k in 0..lanes { left = min(left, bundle.lefts[k]) }
    for k in 0..lanes { top = min(top, bundle.tops[k]) }
    for k in 0..lanes { right = max(right, bundle.rights[k]) }

    // The blocks are in order, so none ends lower than the last.
    bottom = bundle.bottoms[lanes - 1]
    (page.hulls.lefts[lane], page.hulls.tops[lane]) = (left, top)
    (page.hulls.rights[lane], page.hulls.bottoms[lane]) = (right, bottom)
    page.largest[lane] = greatest(bundle.sizes_in(Box16 { left, top, right, bottom }))
  }
}

inline fn Bundle.set(edit self, lane: Int, block: Block) {
  @lefts[lane] = Position(block.left)
  @tops[lane] = Position(block.top)
  @rights[lane] = Position(block.right)
  @bottoms[lane] = Position(block.bottom)
}

// Returns an empty area if there's no block. Of those that tie, this takes the one that ends first:
// by its bottom, then its right and then its top.
pub fn Blocks.largest(edit self, scan: Scan, area: Area) -> Area {
  require area.is_within(@bounds), area.is_within(scan.whole()), not area.is_empty()
  claim result.is_within(area) and @bounds == old @bounds

  // A small area of a busy picture has fewer runs to stack than there are pages to search.
  if @listing is some(listing) and listing.pages.size <= 8 * area.height() + area.pixels() / 64 {
    return listing.largest(area)
  }

  var best = nowhere
  @towers.start(scan, area, @is_solid)
  while @towers.find_more(scan) {
    invariant @towers.is_searching(scan) and @towers.area == area and best.is_within(area)

    for block in @towers.ended {
      found = Area { left: block.left, top: block.top, right: block.right, bottom: block.bottom }
      if found.pixels() >= best.pixels() and order(found) < order(best) { best = found }
    }
  }

  best
}

fn order(block: Area) -> (Int, Int, Int, Int) {
  (-block.pixels(), block.bottom, block.right, block.top)
}

data Box16 { left: Position, top: Position, right: Position, bottom: Position }

simd fn Listing.largest(self, area: Area) -> Area {
  proved require @is_sound(), is_small(area), not area.is_empty()
  claim result.is_within(area)

  box = Box16 {
    left: i16(area.left),
    top: i16(area.top),
    right: i16(area.right),
    bottom: i16(area.bottom),
  }

  // The most promising bundle sets a mark that few others can reach.
  var promise = i32(0), likeliest = (0, 0)
  for index, page in @pages {
    invariant promise >= 0
    invariant promise == 0
      or (0 <= likeliest.0 < @pages.size and 0 <= likeliest.1 < @pages[likeliest.0].bundles.size)

    limits = page.limits_in(box)
    limit = greatest(limits)
    if limit > promise {
      (promise, likeliest) = (limit, (index, at_least(limits, limit).trailing_zeros()))
    }
  }

  if promise == 0 { return nowhere }
  var most = max(greatest(@pages[likeliest.0].bundles[likeliest.1].sizes_in(box)), 1)
  var best = u64.max_value()
  for page in @pages {
    invariant most >= 1 and (best == u64.max_value() or unpacked(best).is_within(area))

    var hopeful = at_least(page.limits_in(box), most)
    while hopeful != 0 {
      invariant most >= 1 and (best == u64.max_value() or unpacked(best).is_within(area))
      invariant every k in 0..lanes {
        if has_bit(hopeful, k) { k < page.bundles.size }
      }

      bundle = page.bundles[hopeful.trailing_zeros()]
      hopeful &= hopeful - 1
      sizes = bundle.sizes_in(box)
      if at_least(sizes, most) == 0 { continue }
      size = greatest(sizes)
      if size > most { (most, best) = (size, u64.max_value()) }
      var ties = at_least(sizes, most)
      while ties != 0 {
        invariant best == u64.max_value() or unpacked(best).is_within(area)

        best = min(best, bundle.packed(ties.trailing_zeros(), box))
        ties &= ties - 1
      }
    }
  }

  if best == u64.max_value() { nowhere } else { unpacked(best) }
}

inline fn unpacked(packed: u64) -> Area {
  Area {
    left: u16.wrap(packed),
    top: u16.wrap(packed >> 16),
    right: u16.wrap(packed >> 32),
    bottom: u16.wrap(packed >> 48),
  }
}

// The part of a block that's in the box, packed so that the least number is the one to take.
inline fn Bundle.packed(self, lane: Int, box: Box16) -> u64 {
  require 0 <= lane < lanes
  claim unpacked(result)
    .is_within(Area { left: box.left, top: box.top, right: box.right, bottom: box.bottom })

  (u64(min(@bottoms[lane], box.bottom)) << 48)
    | (u64(min(@rights[lane], box.right)) << 32)
    | (u64(max(@tops[lane], box.top)) << 16)
    | u64(max(@lefts[lane], box.left))
}

type Sizes = [i32; lanes]

// How many pixels of each block are in the box. It may be negative if there are none.
inline fn Bundle.sizes_in(self, box: Box16) -> Sizes {
  var widths = [i16(0); lanes], heights = [i16(0); lanes], sizes = [i32(0); lanes]
  for k in 0..lanes {
    widths[k] = max(min(@rights[k], box.right) - max(@lefts[k], box.left), 0)
  }

  for k in 0..lanes {
    heights[k] = min(@bottoms[k], box.bottom) - max(@tops[k], box.top)
  }

  for k in 0..lanes { sizes[k] = i32(widths[k]) * heights[k] }
  sizes
}

// The most pixels that one block of each bundle can have in the box.
inline fn Page.limits_in(self, box: Box16) -> Sizes {
  var limits = @hulls.sizes_in(box)
  for k in 0..lanes { limits[k] = min(limits[k], @largest[k]) }
  limits
}

inline fn greatest(sizes: Sizes) -> i32 {
  claim result == 0 or any k in 0..lanes { sizes[k] == result }

  var most = i32(0)
  for k in 0..lanes { most = max(most, sizes[k]) }
  most
}

inline fn at_least(sizes: Sizes, least: i32) -> u32 { masks.bitmask_x32(k => sizes[k] >= least) }
