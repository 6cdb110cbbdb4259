// The terms that the proofs about towers need. They keep every index and position in range, and
// don't say that the towers form trees.
part of towers

spec fn Towers.is_sound(self) -> Bool {
  holder < @all.size <= 1 << 32
    and @is_link(@unused)
    and @area.top <= @y <= @area.bottom
    and (every id, tower in @all {
      @is_link(tower.child)
        and @is_link(tower.next)
        and if id > holder {
          @has_inside(tower)
        } else {
          tower.left == end_tower.left and tower.right == end_tower.right
        }
    })
    and every block in @ended { block.is_within(@area) }
}

spec fn Towers.is_real(self, id: Id) -> Bool { holder < id < @all.size }

spec fn Towers.is_link(self, id: Id) -> Bool { id == end or @is_real(id) }

spec fn Towers.has_inside(self, tower: Tower) -> Bool {
  has_edge(@area, tower.left)
    and has_edge(@area, tower.right)
    and @area.top <= tower.top <= @area.bottom
}

spec fn has_edge(area: Area, x: Int) -> Bool { area.left <= x <= area.right }

// Whether `edges` starts with `count` runs of the area, and then something that isn't left of it.
spec fn are_runs(edges: [u32], count: Int, area: Area) -> Bool {
  0 <= 2 * count < edges.size
    and edges[2 * count] >= area.left
    and every i in 0..2 * count { has_edge(area, edges[i]) }
}

// Whether `columns` has the area's mask for each of its strips.
spec fn are_columns(columns: [u64], area: Area) -> Bool {
  first = area.left / strip_width
  columns.size == (area.right - 1) / strip_width + 1 - first and are_first_columns(columns, area)
}

spec fn are_first_columns(columns: [u64], area: Area) -> Bool {
  every strip, inside in columns {
    every j in 0..strip_width {
      has_bit(inside, j)
        == (area.left <= (area.left / strip_width + strip) * strip_width + j < area.right)
    }
  }
}

proof fn few_bits(mask: u64, from: Int, to: Int) {
  require from <= to,
    every j in 0..strip_width {
      if has_bit(mask, j) { from <= j < to }
    }

  claim mask.count_ones() <= to - from
  decreases mask

  if mask != 0 {
    one_bit_fewer(mask)
    few_bits(masks.clear_first_set_bit(mask), masks.first_set_bit(mask) + 1, to)
  }
}

proof fn one_bit_fewer(mask: u64) {
  claim masks.clear_first_set_bit(mask).count_ones() == max(mask.count_ones() - 1, 0)
}
