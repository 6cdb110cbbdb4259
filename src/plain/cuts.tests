// Finds the straight cut that saves most. It prices every cut of an area in one pass over its runs,
// and one over its rows and columns.
import ../area { Area, nowhere }
import ./cost { Group, Offer, better }
import ../cover { Corners, Split }
import ./runs { Scan, clipped }

// What a cut needs to know about a row: the box around the visible runs that start in it, the box
// around those that end in it, and its count of solid pixels. A column is described as a row of the
// transposed picture, where a run spans several rows.
data Line { starting: Area = nowhere, ending: Area = nowhere, solid_pixels: Int = 0 }

// `area` has to be trimmed, with a visible pixel at each edge. Returns none if no cut saves
// anything.
pub fn best_cut(scan: Scan, area: Area) -> Offer? {
  (rows, columns) = lines_of(scan, area)
  var down = best_cut_between(columns, area.transposed())
  if edit down is some(offer) { offer.split.core = offer.split.core.transposed() }
  better(best_cut_between(rows, area), down)
}

fn lines_of(scan: Scan, area: Area) -> (List<Line>, List<Line>) {
  var rows = List.filled(area.height(), Line {}), columns = List.filled(area.width(), Line {})
  for y in area.top..area.bottom {
    edit row = rows[y - area.top]
    for run in scan.row_from(area.left, y) {
      if run.left >= area.right { break }
      if run.opacity == :clear { continue }
      part = clipped(run, area, y)
      (first, last) = (part.left - area.left, part.right - 1 - area.left)
      row.starting = row.starting.union(part)
      columns[first].starting = columns[first].starting.union(part.transposed())
      columns[last].ending = columns[last].ending.union(part.transposed())
      if run.opacity == :solid {
        row.solid_pixels += part.width()

        // For now, a column only holds how many more solid pixels it has than the one before it.
        columns[first].solid_pixels += 1
        if last + 1 < columns.size { columns[last + 1].solid_pixels -= 1 }
      }
    }

    row.ending = row.starting
  }

  for x in 1..columns.size { columns[x].solid_pixels += columns[x - 1].solid_pixels }

  (rows, columns)
}

// Of cuts that save the same, this takes the one nearest the middle. Otherwise a regular pattern
// would be peeled a row at a time, in quadratic time.
fn best_cut_between(rows: [Line], area: Area) -> Offer? {
  var costs_below = List.filled(rows.size, 0), below = Group {}
  for i, row in reverse rows {
    below.bounds = below.bounds.union(row.ending)
    below.solid_pixels += row.solid_pixels
    bounds = Area { ..below.bounds, top: max(below.bounds.top, area.top + i) }
    costs_below[i] = Group { ..below, bounds }.cost()
  }

  var above = Group {}, best_saving = 0, best_at = 0
  for i in 1..rows.size {
    above.bounds = above.bounds.union(rows[i - 1].starting)
    above.solid_pixels += rows[i - 1].solid_pixels
    bounds = Area { ..above.bounds, bottom: min(above.bounds.bottom, area.top + i) }
    saving = costs_below[0] - Group { ..above, bounds }.cost() - costs_below[i]
    is_nearer_middle = (rows.size - 2 * i).abs() < (rows.size - 2 * best_at).abs()
    if saving > best_saving or (saving == best_saving and is_nearer_middle) {
      (best_saving, best_at) = (saving, i)
    }
  }

  if best_saving == 0 { return none }
  split = Split { core: Area { ..area, bottom: area.top + best_at }, corners: Corners {} }
  Offer { split, saving: best_saving, added: 1 }
}
