// Finds the largest solid or clear block in an area. The picture's blocks are listed once, and an
// area's largest is then one of those, cut down to the area.
import ./area { Area, nowhere }
import ./runs { Scan }
import ./towers { Block, Towers }

const lanes = 32

// Blocks in the form that vectors want. The last one is filled up with empty blocks.
data Bundle { lefts: [i16; lanes], tops: [i16; lanes], rights: [i16; lanes], bottoms: [i16; lanes] }

// A picture isn't listed if a bundle can't hold its positions, or if the list would be much larger
// than its masks. Each area's runs are then stacked anew.
pub type Blocks { pub readonly is_solid: Bool, towers: Towers, bundles: List<Bundle>? }

// `bounds` has to contain every area that's asked about.
pub fn Blocks.new(scan: Scan, bounds: Area, is_solid: Bool) -> Blocks {
  var towers = Towers()
  if max(bounds.right, bounds.bottom) > i16.max_value() {
    return Blocks { is_solid, towers, bundles: none }
  }

  var bundles = List<Bundle>(), count = 0
  most = 16_384 + bounds.pixels() / 8
  towers.find_blocks(scan, bounds, is_solid, blocks => {
    if count + blocks.size <= most { add_to_bundles(edit bundles, count, blocks) }
    count += blocks.size
  })

  Blocks { is_solid, towers, bundles: if count <= most { bundles } else { none } }
}

const empty_bundle = Bundle {
  lefts: [0; lanes],
  tops: [0; lanes],
  rights: [0; lanes],
  bottoms: [0; lanes],
}

simd fn add_to_bundles(edit bundles: List<Bundle>, count: Int, blocks: [Block]) {
  var done = 0
  while done < blocks.size {
    lane = (count + done) % lanes
    if lane == 0 { bundles.push(empty_bundle) }
    edit bundle = bundles[bundles.size - 1]
    for k, block in blocks[done..min(done + lanes - lane, blocks.size)] {
      bundle.lefts[lane + k] = i16(block.left)
      bundle.tops[lane + k] = i16(block.top)
      bundle.rights[lane + k] = i16(block.right)
      bundle.bottoms[lane + k] = i16(block.bottom)
    }

    done += lanes - lane
  }
}

// Returns an empty area if there's no block. Of those that tie, this takes the one that ends first:
// by its bottom, then its right and then its top.
pub fn Blocks.largest(edit self, scan: Scan, area: Area) -> Area {
  if @bundles is some(all) {
    first = all[..max(all.size - 1, 0)].partition_point(each => each.bottoms[lanes - 1] <= area.top)

    // A small area of a busy picture has fewer runs to stack than there are bundles to search.
    if all.size - first <= 8 * area.height() + area.pixels() / 16 {
      return largest_listed(all[first..], area)
    }
  }

  var best = nowhere
  @towers.find_blocks(scan, area, @is_solid, blocks => {
    for block in blocks {
      found = Area { left: block.left, top: block.top, right: block.right, bottom: block.bottom }
      if found.pixels() >= best.pixels() and order(found) < order(best) { best = found }
    }
  })

  best
}

fn order(block: Area) -> (Int, Int, Int, Int) {
  (-block.pixels(), block.bottom, block.right, block.top)
}

simd fn largest_listed(bundles: [Bundle], area: Area) -> Area {
  box = Box16 {
    left: i16(area.left),
    top: i16(area.top),
    right: i16(area.right),
    bottom: i16(area.bottom),
  }

  var largest = [i32(0); lanes]
  for bundle in bundles {
    sizes = bundle.sizes_in(box)
    for k in 0..lanes { largest[k] = max(largest[k], sizes[k]) }
  }

  var most = i32(0)
  for k in 0..lanes { most = max(most, largest[k]) }
  if most == 0 { return nowhere }

  // A block's bottom, right, top and left, packed so that the least is the one to take.
  var keys = [u64.max_value(); lanes]
  for bundle in bundles {
    sizes = bundle.sizes_in(box)
    var ties: u32 = 0
    for k in 0..lanes {
      ties |= if sizes[k] == most { u32(1) << k } else { 0 }
    }

    if ties == 0 { continue }
    for k in 0..lanes {
      key = (u64(u16.wrap(min(bundle.bottoms[k], box.bottom))) << 48)
        | (u64(u16.wrap(min(bundle.rights[k], box.right))) << 32)
        | (u64(u16.wrap(max(bundle.tops[k], box.top))) << 16)
        | u64(u16.wrap(max(bundle.lefts[k], box.left)))
      keys[k] = if sizes[k] == most { min(keys[k], key) } else { keys[k] }
    }
  }

  var key = u64.max_value()
  for k in 0..lanes { key = min(key, keys[k]) }
  Area {
    left: u16.wrap(key),
    top: u16.wrap(key >> 16),
    right: u16.wrap(key >> 32),
    bottom: u16.wrap(key >> 48),
  }
}

data Box16 { left: i16, top: i16, right: i16, bottom: i16 }

// How many pixels of each block are in the box. It may be negative if there are none.
inline fn Bundle.sizes_in(self, box: Box16) -> [i32; lanes] {
  var widths = [i16(0); lanes], heights = [i16(0); lanes], sizes = [i32(0); lanes]
  for k in 0..lanes {
    widths[k] = max(min(@rights[k], box.right) -% max(@lefts[k], box.left), 0)
  }

  for k in 0..lanes {
    heights[k] = min(@bottoms[k], box.bottom) -% max(@tops[k], box.top)
  }

  for k in 0..lanes { sizes[k] = i32(widths[k]) * heights[k] }
  sizes
}
