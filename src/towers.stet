// Stacks each row's runs on those above them, to find the blocks of one opacity that can't grow.
//
// A tower is such a block that's still growing downward. Any two are side by side, or else one is
// narrower and taller, and stands within the other. So they form trees, with a root for each run of
// the latest row, and a new row only has to visit the towers that it cuts.
must only panic explicitly

import masks
import ./area { Area, nowhere }
import ./picture { Edge }
import ./scans { Scan, band_height, columns_mask, strip_width }

part proofs/towers

pub data Block { left: u32, top: u32, right: u32, bottom: u32 }

pub spec fn Block.is_within(self, area: Area) -> Bool {
  area.left <= min(@left, @right)
    and max(@left, @right) <= area.right
    and area.top <= min(@top, @bottom)
    and max(@top, @bottom) <= area.bottom
}

// Towers are named by their index. `next` is the neighbor to the right that has the same parent.
// `divided_at` is the row in which it was last split off from another tower.
type Id = u32
data Tower { left: u32, right: u32, top: u32, child: Id, next: Id, divided_at: u32 = 0 }

// The end of a list is a tower beyond the right edge of any picture, which saves testing for it.
const end: Id = 0
const past_runs: u32 = 0x8000_0000
const end_tower = Tower { left: past_runs, right: past_runs + 1, top: 0, child: end, next: end }

// This one's `next` is the first root.
const ground: Id = 1

// And this one's `child` is a list that has no parent yet.
const holder: Id = 2

const batch_size = 256

// Space that's used again for each area. `edges` has the left and right of each run in row `y`.
pub type Towers {
  pub readonly area: Area = nowhere,
  is_solid: Bool = false,
  next_row: Size = 0,
  all: List<Tower> = [end_tower, end_tower, end_tower],
  unused: Id = end,
  y: u32 = 0,
  columns: List<u64> = [],  // the area's mask for each strip
  edges: List<u32> = [],
  pub readonly ended: List<Block> = [],
}

pub fn Towers.new() -> Towers { Towers {} }

pub spec fn Towers.is_searching(self, scan: Scan) -> Bool {
  @is_sound()
    and @area.is_within(scan.whole())
    and not @area.is_empty()
    and are_columns(@columns, @area)
    and @edges.size >= @area.width() + 4
    and @area.top <= @next_row
}

// Starts a search for blocks of `area` that are all solid, or else all clear.
pub fn Towers.start(edit self, scan: Scan, area: Area, is_solid: Bool) {
  require area.is_within(scan.whole()), not area.is_empty()
  claim @is_searching(scan) and @area == area

  (@area, @is_solid, @next_row, @y, @unused) = (area, is_solid, area.top, u32(area.top), end)
  @all.clear()
  @all.grow_to(holder + 1, end_tower)
  @ended.clear()
  @edges.grow_to(area.width() + 4, 0)
  @columns.clear()
  for strip in area.left / strip_width..(area.right - 1) / strip_width + 1 {
    // Each strip so far has its mask.
    invariant @columns.size == strip - area.left / strip_width and are_first_columns(@columns, area)

    @columns.push(columns_mask(area.left - strip * strip_width, area.right - strip * strip_width))
  }
}

// Puts the next blocks in `ended`, in order of their bottom edge, or returns false if there are no
// more. Any block of the area is within one that's found.
pub simd fn Towers.find_more(edit self, scan: Scan) -> Bool {
  proved require @is_searching(scan)
  claim @is_searching(scan) and @area == old @area
  claim every block in @ended { block.is_within(@area) }

  area = @area
  if @y == area.bottom { return false }
  plane = if @is_solid { scan.solid } else { scan.visible }
  flip = if @is_solid { 0 } else { u64.max_value() }
  @ended.clear()
  if @next_row == area.top {
    @add_row(plane, flip, scan.height, area.top)
    @next_row += 1
  }

  while @next_row < area.bottom {
    first = @next_row
    var changed = changed_rows(
      plane[area.left / strip_width * scan.height + first - 1..],
      scan.height,
      @columns,
    )
    changed &= columns_mask(0, area.bottom - first)
    while changed != 0 {
      invariant @is_searching(scan) and every k in 0..strip_width {
        if has_bit(changed, k) { first + k < area.bottom }
      }

      @add_row(plane, flip, scan.height, first + masks.first_set_bit(changed))
      changed = masks.clear_first_set_bit(changed)
    }

    @next_row = first + band_height
    if @ended.size >= batch_size { return true }
  }

  @y = u32(area.bottom)
  @end_all(replace(edit @all[ground].next, end))
  true
}

// Returns a mask of the rows in a band that differ from the row above, which starts `plane`.
inline fn changed_rows(plane: [u64], height: Edge, columns: [u64]) -> u64 {
  proved require (columns.size - 1) * height + band_height < plane.size

  var changes = [u64(0); band_height]
  for strip, inside in columns {
    band = plane[strip * height..strip * height + band_height + 1]
    for k in 0..band_height { changes[k] |= (band[k] ^ band[k + 1]) & inside }
  }

  var changed: u8 = 0
  for k in 0..band_height {
    changed |= if changes[k] != 0 { u8(1) << k } else { 0 }
  }

  changed
}

inline fn Towers.add_row(edit self, plane: [u64], flip: u64, height: Edge, y: Int) {
  proved require @is_sound(), not @area.is_empty(), @area.top <= y < @area.bottom <= height
  proved require are_columns(@columns, @area), @edges.size >= @area.width() + 4
  proved require ((@area.right - 1) / strip_width + 1) * height <= plane.size
  claim @is_sound() and @edges.size == old @edges.size

  @y = u32(y)
  row = plane[@area.left / strip_width * height + y..]
  @stack_runs(find_edges(row, flip, height, @columns, @area, edit @edges))
}

// Writes the left and right of each run and then `past_runs`, and returns the number of runs.
inline fn find_edges(
  row: [u64],
  flip: u64,
  height: Edge,
  columns: [u64],
  area: Area,
  edit edges: [u32],
) -> Int {
  proved require not area.is_empty(), are_columns(columns, area), edges.size >= area.width() + 4
  proved require (columns.size - 1) * height < row.size
  claim are_runs(edges, result, area)

  var count: Size = 0, carry: u64 = 0
  for strip, inside in columns {
    spec start = (area.left / strip_width + strip) * strip_width

    invariant count <= max(min(start, area.right + 1) - area.left, 0)
    invariant carry == 0 or (carry == 1 and area.left < start <= area.right)
    invariant every i in 0..count { has_edge(area, edges[i]) }

    x = Edge((area.left / strip_width + strip) * strip_width)
    mask = (row[strip * height] ^ flip) & inside
    var rest = mask ^ ((mask <<% 1) | carry), at = count
    prove every j in 0..strip_width {
      has_bit(rest, j)
        == (has_bit(mask, j) != if j == 0 { carry == 1 } else { has_bit(mask, j - 1) })
    }

    prove every j in 0..strip_width {
      if has_bit(rest, j) { has_edge(area, x + j) }
    }

    proof few_bits(rest, max(area.left - x, 0), min(area.right + 1 - x, strip_width))
    count += rest.count_ones()
    carry = mask >> (strip_width - 1)
    prove (carry == 1) == has_bit(mask, strip_width - 1)

    // Most strips have two edges at most. Writing two in any case saves a mispredicted branch.
    loop {
      invariant at + rest.count_ones() == count
      invariant every j in 0..strip_width {
        if has_bit(rest, j) { has_edge(area, x + j) }
      }

      invariant every i in 0..at { has_edge(area, edges[i]) }

      proof one_bit_fewer(rest)
      proof one_bit_fewer(masks.clear_first_set_bit(rest))
      edges[at] = u32(x + masks.first_set_bit(rest))
      rest = masks.clear_first_set_bit(rest)
      edges[at + 1] = u32(x + masks.first_set_bit(rest))
      rest = masks.clear_first_set_bit(rest)
      if rest == 0 { break }
      at += 2
    }
  }

  edges[count] = u32(area.right)
  count += Int(carry)
  edges[count] = past_runs
  count / 2
}

fn Towers.stack_runs(edit self, count: Int) {
  proved require @is_sound(), are_runs(@edges, count, @area)
  claim @is_sound()

  var rest = @all[ground].next, last = ground
  for run in 0..count {
    (left, right, next_left) = (@edges[2 * run], @edges[2 * run + 1], @edges[2 * run + 2])
    rest = @end_up_to(rest, left)

    var root = rest
    above = @all[rest]
    if above.left == left and above.right == right {
      rest = above.next
    } else if above.left >= right {
      root = @add(Tower { left, right, top: @y, child: end, next: end })
    } else {
      root = @add(Tower { left, right, top: @y, child: rest, next: end })
      if above.right <= next_left and @all[above.next].left >= next_left {
        @all[rest].next = end
        rest = above.next
      } else {
        rest = @divide(root, next_left)
      }

      @fit_children(root)
    }

    @all[last].next = root
    last = root
  }

  @all[last].next = end
  @end_all(rest)
}

// Ends the root's descendants that reach into the gap between it and `stop`. What goes on to the
// left of the gap stays with the root, and this returns a list of what goes on to the right.
fn Towers.divide(edit self, root: Id, stop: u32) -> Id {
  proved require @is_sound(), @is_real(root), stop >= @area.left
  claim @is_sound() and @all.size >= old @all.size and @is_link(result)

  var left_parent = root, right_parent = holder, first = @all[root].child, last = end, at = first
  start = @all[root].right
  loop {
    invariant @is_sound()
      and @all.size >= old @all.size
      and @is_real(left_parent)
      and right_parent < @all.size
    invariant @is_link(first) and @is_link(last) and @is_link(at)

    while @all[at].right <= start {
      invariant @is_link(last) and @is_link(at)

      (last, at) = (at, @all[at].next)
    }

    tower = @all[at]
    if (tower.left >= start) | (tower.right <= stop) { break }

    // This one goes on in two parts. A part that's as wide as its parent takes its place.
    // If it's a part from an earlier gap in this row, then its block has been noted already.
    if tower.divided_at != @y { @note_end(tower) }
    if tower.left == @all[left_parent].left {
      @all[left_parent].top = tower.top
      @remove(at)
    } else {
      (@all[at].right, @all[at].next) = (start, end)
      @all[left_parent].child = first
      left_parent = at
    }

    if tower.right == @all[right_parent].right {
      @all[right_parent].top = tower.top
    } else {
      part = @add(Tower { ..tower, left: stop, divided_at: @y })
      @all[right_parent].child = part
      right_parent = part
    }

    (first, last, at) = (tower.child, end, tower.child)
  }

  if @all[at].left < start {
    @narrow(at, @all[at].left, start)
    (last, at) = (at, @all[at].next)
  }

  at = @end_up_to(at, stop)
  if @all[at].left < stop { @narrow(at, stop, @all[at].right) }
  @all[last].next = end
  @all[left_parent].child = if last == end { end } else { first }
  @all[right_parent].child = at
  @all[holder].child
}

// Ends a tower, and has it go on between these edges.
inline fn Towers.narrow(edit self, id: Id, left: u32, right: u32) {
  proved require @is_sound(), @is_real(id), has_edge(@area, left), has_edge(@area, right)
  claim @is_sound() and @all.size >= old @all.size

  @note_end(@all[id])
  (@all[id].left, @all[id].right) = (left, right)
  @fit_children(id)
}

// Cuts a tower's descendants down to its own width. Most towers have one child at most.
inline fn Towers.fit_children(edit self, root: Id) {
  proved require @is_sound(), @is_real(root)
  claim @is_sound() and @all.size >= old @all.size

  var parent = root, left = @all[root].left, right = @all[root].right, at = @all[root].child
  while at != end {
    tower = @all[at]
    if tower.next != end { return @fit_several(parent) }
    is_cut = (tower.left < left) | (tower.right > right)
    if not is_cut { return }
    (new_left, new_right) = (max(tower.left, left), min(tower.right, right))
    if new_left >= new_right {
      @all[parent].child = @end_tree(at)
      return
    }

    @note_end(tower)
    if (new_left == left) & (new_right == right) {
      @absorb(parent, at)
    } else {
      (left, right, parent) = (new_left, new_right, at)
      (@all[at].left, @all[at].right) = (left, right)
    }

    at = tower.child
  }
}

fn Towers.fit_several(edit self, parent: Id) {
  proved require @is_sound(), @is_real(parent)
  claim @is_sound() and @all.size >= old @all.size

  (left, right) = (@all[parent].left, @all[parent].right)
  var at = @end_up_to(@all[parent].child, left)
  @all[parent].child = if @all[at].left < right { at } else { end }
  while @all[at].left < right {
    invariant @is_sound() and @all.size >= old @all.size and @is_link(at)

    tower = @all[at]
    if @all[tower.next].left >= right { @all[at].next = end }
    if tower.left < left or tower.right > right {
      @narrow(at, max(tower.left, left), min(tower.right, right))
      if tower.left <= left and tower.right >= right { @absorb(parent, at) }
    }

    at = tower.next
  }

  @end_all(at)
}

// A child that's as wide as its parent takes its place.
inline fn Towers.absorb(edit self, parent: Id, child: Id) {
  proved require @is_sound(), @is_real(parent), @is_real(child)
  claim @is_sound() and @all.size >= old @all.size

  (@all[parent].top, @all[parent].child) = (@all[child].top, @all[child].child)
  @remove(child)
}

// Ends the towers of a list that don't reach past `x`, and returns the rest of the list.
inline fn Towers.end_up_to(edit self, first: Id, x: u32) -> Id {
  proved require @is_sound(), @is_link(first)
  claim @is_sound() and @all.size >= old @all.size and @is_link(result) and @all[result].right > x

  var at = first
  while @all[at].right <= x { at = @end_tree(at) }

  at
}

inline fn Towers.end_all(edit self, first: Id) {
  proved require @is_sound(), @is_link(first)
  claim @is_sound() and @all.size >= old @all.size

  var at = first
  while at != end { at = @end_tree(at) }
}

// Ends a tower and its descendants, and returns its neighbor.
fn Towers.end_tree(edit self, root: Id) -> Id {
  proved require @is_sound(), @is_link(root)
  claim @is_sound() and @all.size >= old @all.size and @is_link(result)

  neighbor = @all[root].next
  var at = root
  while at != end {
    invariant @is_sound() and @all.size >= old @all.size and @is_link(at)

    tower = @all[at]
    @note_end(tower)
    @remove(at)
    at = tower.child
    while @all[at].next != end { at = @end_tree(at) }
  }

  neighbor
}

inline fn Towers.note_end(edit self, tower: Tower) {
  @ended.push(Block { left: tower.left, top: tower.top, right: tower.right, bottom: @y })
}

inline fn Towers.add(edit self, tower: Tower) -> Id {
  proved require @is_sound(), @has_inside(tower), @is_link(tower.child), @is_link(tower.next)
  claim @is_sound() and @all.size >= old @all.size and @is_real(result)

  id = @unused
  if id == end {
    new_id = u32.of(@all.size) else out_of_ids()
    @all.push(tower)
    return new_id
  }

  @unused = @all[id].next
  @all[id] = tower
  id
}

// A row has about one tower for each column at most, and a picture has fewer than 2^31 columns.
pub fn out_of_ids() -> never { panic("fewer than 2^32 towers stand at once") }

inline fn Towers.remove(edit self, id: Id) {
  @all[id].next = @unused
  @unused = id
}
