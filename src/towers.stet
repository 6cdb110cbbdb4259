// Stacks each row's runs on those above them, to find the blocks of one opacity that can't grow.
//
// A tower is such a block that's still growing downward. Any two are side by side, or else one is
// narrower and taller, and stands within the other. So they form trees, with a root for each run of
// the latest row, and a new row only has to visit the towers that it cuts.
import masks
import ./area { Area }
import ./picture { Edge }
import ./runs { Scan, band_height, columns_mask, strip_width }

pub data Block { left: u32, top: u32, right: u32, bottom: u32 }

// Towers are named by their index. `next` is the neighbor to the right that has the same parent.
// `divided_at` is the row in which it was last split off from another tower.
type Id = u32
data Tower { left: u32, right: u32, top: u32, child: Id, next: Id, divided_at: u32 = 0 }

// The end of a list is a tower beyond the right edge of any picture, which saves testing for it.
const end: Id = 0
const past_runs: u32 = 0x8000_0000
const end_tower = Tower { left: past_runs, right: past_runs + 1, top: 0, child: end, next: end }

// This one's `next` is the first root.
const ground: Id = 1

// And this one's `child` is a list that has no parent yet.
const holder: Id = 2

const batch_size = 256

// Space that's used again for each area. `edges` has the left and right of each run in row `y`.
pub type Towers {
  all: List<Tower> = [end_tower, end_tower, end_tower],
  unused: Id = end,
  y: u32 = 0,
  columns: List<u64> = [],  // the area's mask for each strip
  edges: List<u32> = [],
  ended: List<Block> = [],
}

pub fn Towers.new() -> Towers { Towers {} }

// Passes `visit` some blocks of `area` that are all solid, or else all clear, in order of their
// bottom edge. Any such block is within one of them.
pub simd fn Towers.find_blocks(
  edit self,
  scan: Scan,
  area: Area,
  is_solid: Bool,
  visit: fn([Block]),
) {
  plane = if is_solid { scan.solid } else { scan.visible }
  flip = if is_solid { 0 } else { u64.max_value() }
  first_strip = area.left / strip_width
  @columns.clear()
  for x in first_strip * strip_width..area.right by strip_width {
    @columns.push(columns_mask(area.left - x, area.right - x))
  }

  @edges.grow_to(area.width() + 4, 0)
  @add_row(plane, flip, scan.height, area, area.top)
  for first in area.top + 1..area.bottom by band_height {
    var changed =
      changed_rows(plane[first_strip * scan.height + first - 1..], scan.height, @columns)
    changed &= columns_mask(0, area.bottom - first)
    while changed != 0 {
      @add_row(plane, flip, scan.height, area, first + masks.first_set_bit(changed))
      changed = masks.clear_first_set_bit(changed)
    }

    if @ended.size >= batch_size {
      visit(@ended)
      @ended.clear()
    }
  }

  @y = u32(area.bottom)
  @end_all(replace(edit @all[ground].next, end))
  visit(@ended)
  @ended.clear()
}

// Returns a mask of the rows in a band that differ from the row above, which starts `plane`.
inline fn changed_rows(plane: [u64], height: Edge, columns: [u64]) -> u64 {
  var changes = [u64(0); band_height]
  for strip, inside in columns {
    band = plane[strip * height..strip * height + band_height + 1]
    for k in 0..band_height { changes[k] |= (band[k] ^ band[k + 1]) & inside }
  }

  var changed: u8 = 0
  for k in 0..band_height {
    changed |= if changes[k] != 0 { u8(1) << k } else { 0 }
  }

  changed
}

inline fn Towers.add_row(edit self, plane: [u64], flip: u64, height: Edge, area: Area, y: Int) {
  @y = u32(y)
  row = plane[area.left / strip_width * height + y..]
  @stack_runs(find_edges(row, flip, height, @columns, area, edit @edges))
}

// Writes the left and right of each run and then `past_runs`, and returns the number of runs.
inline fn find_edges(
  row: [u64],
  flip: u64,
  height: Edge,
  columns: [u64],
  area: Area,
  edit edges: [u32],
) -> Int {
  var count: Size = 0, carry: u64 = 0
  for strip, inside in columns {
    x = Edge((area.left / strip_width + strip) * strip_width)
    mask = (row[strip * height] ^ flip) & inside
    var rest = mask ^ ((mask <<% 1) | carry), at = count
    count += rest.count_ones()
    carry = mask >> (strip_width - 1)

    // Most strips have two edges at most. Writing two in any case saves a mispredicted branch.
    loop {
      edges[at] = u32(x + masks.first_set_bit(rest))
      rest = masks.clear_first_set_bit(rest)
      edges[at + 1] = u32(x + masks.first_set_bit(rest))
      rest = masks.clear_first_set_bit(rest)
      if rest == 0 { break }
      at += 2
    }
  }

  edges[count] = u32(area.right)
  count += Int(carry)
  edges[count] = past_runs
  count / 2
}

fn Towers.stack_runs(edit self, count: Int) {
  var rest = @all[ground].next, last = ground
  for run in 0..count {
    (left, right, next_left) = (@edges[2 * run], @edges[2 * run + 1], @edges[2 * run + 2])
    while @all[rest].right <= left { rest = @end_tree(rest) }

    var root = rest
    above = @all[rest]
    if above.left == left and above.right == right {
      rest = above.next
    } else if above.left >= right {
      root = @add(Tower { left, right, top: @y, child: end, next: end })
    } else {
      root = @add(Tower { left, right, top: @y, child: rest, next: end })
      if above.right <= next_left and @all[above.next].left >= next_left {
        @all[rest].next = end
        rest = above.next
      } else {
        rest = @divide(root, next_left)
      }

      @fit_children(root)
    }

    @all[last].next = root
    last = root
  }

  @all[last].next = end
  @end_all(rest)
}

// Ends the root's descendants that reach into the gap between it and `stop`. What goes on to the
// left of the gap stays with the root, and this returns a list of what goes on to the right.
fn Towers.divide(edit self, root: Id, stop: u32) -> Id {
  var left_parent = root, right_parent = holder, first = @all[root].child, last = end, at = first
  start = @all[root].right
  loop {
    while @all[at].right <= start { (last, at) = (at, @all[at].next) }

    tower = @all[at]
    if (tower.left >= start) | (tower.right <= stop) { break }

    // This one goes on in two parts. A part that's as wide as its parent takes its place.
    // If it's a part from an earlier gap in this row, then its block has been noted already.
    if tower.divided_at != @y { @note_end(tower) }
    if tower.left == @all[left_parent].left {
      @all[left_parent].top = tower.top
      @remove(at)
    } else {
      (@all[at].right, @all[at].next) = (start, end)
      @all[left_parent].child = first
      left_parent = at
    }

    if tower.right == @all[right_parent].right {
      @all[right_parent].top = tower.top
    } else {
      part = @add(Tower { ..tower, left: stop, divided_at: @y })
      @all[right_parent].child = part
      right_parent = part
    }

    (first, last, at) = (tower.child, end, tower.child)
  }

  if @all[at].left < start {
    @narrow(at, @all[at].left, start)
    (last, at) = (at, @all[at].next)
  }

  while @all[at].right <= stop { at = @end_tree(at) }

  if @all[at].left < stop { @narrow(at, stop, @all[at].right) }
  @all[last].next = end
  @all[left_parent].child = if last == end { end } else { first }
  @all[right_parent].child = at
  @all[holder].child
}

// Ends a tower, and has it go on between these edges.
inline fn Towers.narrow(edit self, id: Id, left: u32, right: u32) {
  @note_end(@all[id])
  (@all[id].left, @all[id].right) = (left, right)
  @fit_children(id)
}

// Cuts a tower's descendants down to its own width. Most towers have one child at most.
inline fn Towers.fit_children(edit self, root: Id) {
  var parent = root, left = @all[root].left, right = @all[root].right, at = @all[root].child
  while at != end {
    tower = @all[at]
    if tower.next != end { return @fit_several(parent) }
    is_cut = (tower.left < left) | (tower.right > right)
    if not is_cut { return }
    (new_left, new_right) = (max(tower.left, left), min(tower.right, right))
    if new_left >= new_right {
      @all[parent].child = @end_tree(at)
      return
    }

    @note_end(tower)
    if (new_left == left) & (new_right == right) {
      @absorb(parent, at)
    } else {
      (left, right, parent) = (new_left, new_right, at)
      (@all[at].left, @all[at].right) = (left, right)
    }

    at = tower.child
  }
}

fn Towers.fit_several(edit self, parent: Id) {
  (left, right) = (@all[parent].left, @all[parent].right)
  var at = @all[parent].child
  while @all[at].right <= left { at = @end_tree(at) }

  @all[parent].child = if @all[at].left < right { at } else { end }
  while @all[at].left < right {
    tower = @all[at]
    if @all[tower.next].left >= right { @all[at].next = end }
    if tower.left < left or tower.right > right {
      @narrow(at, max(tower.left, left), min(tower.right, right))
      if tower.left <= left and tower.right >= right { @absorb(parent, at) }
    }

    at = tower.next
  }

  @end_all(at)
}

// A child that's as wide as its parent takes its place.
inline fn Towers.absorb(edit self, parent: Id, child: Id) {
  (@all[parent].top, @all[parent].child) = (@all[child].top, @all[child].child)
  @remove(child)
}

inline fn Towers.end_all(edit self, first: Id) {
  var at = first
  while at != end { at = @end_tree(at) }
}

// Ends a tower and its descendants, and returns its neighbor.
fn Towers.end_tree(edit self, root: Id) -> Id {
  neighbor = @all[root].next
  var at = root
  while at != end {
    tower = @all[at]
    @note_end(tower)
    @remove(at)
    at = tower.child
    while @all[at].next != end { at = @end_tree(at) }
  }

  neighbor
}

inline fn Towers.note_end(edit self, tower: Tower) {
  @ended.push(Block { left: tower.left, top: tower.top, right: tower.right, bottom: @y })
}

inline fn Towers.add(edit self, tower: Tower) -> Id {
  id = @unused
  if id == end {
    @all.push(tower)
    return u32(@all.size - 1)
  }

  @unused = @all[id].next
  @all[id] = tower
  id
}

inline fn Towers.remove(edit self, id: Id) {
  @all[id].next = @unused
  @unused = id
}
