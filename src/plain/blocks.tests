// Finds the largest block of one opacity, by stacking each row's runs on those above them.
import ../area { Area, nowhere }
import ../picture { Edge, Opacity }
import ./runs { Scan, clipped }

// Columns whose pixels all have the wanted opacity, from `top` down to the current row.
data Tower { left: Edge, right: Edge, top: Edge }

// Returns an empty area if no pixel in `area` has this opacity.
pub fn largest_block(scan: Scan, area: Area, opacity: Opacity) -> Area {
  var best = nowhere, towers = List<Tower>(), previous = List<Tower>(), rising = List<Tower>()
  for y in area.top..area.bottom {
    swap(edit towers, edit previous)
    towers.clear()
    var next = 0
    for run in scan.row_from(area.left, y) {
      if run.left >= area.right { break }
      if run.opacity != opacity { continue }
      part = clipped(run, area, y)
      first = towers.size
      stack_run(part, previous, edit next, edit towers)
      if may_end_larger_block(scan, area, part, opacity, best) {
        keep_largest(towers[first..], part, edit rising, edit best)
      }
    }
  }

  best
}

// A run can be passed over if it's too narrow to beat `best`, or if the next row continues all of
// it and so makes each of its blocks taller.
fn may_end_larger_block(scan: Scan, area: Area, run: Area, opacity: Opacity, best: Area) -> Bool {
  if run.width() * (run.bottom - area.top) <= best.pixels() { return false }
  if run.bottom == area.bottom { return true }
  below = scan.row_from(run.left, run.bottom)[0]
  below.opacity != opacity or below.right < run.right
}

// Adds towers that span `run`: the parts of the previous row's that it continues, and new ones in
// the gaps. `next` is the first of the previous row's that this run or a later one may touch.
fn stack_run(run: Area, previous: [Tower], edit next: Int, edit towers: List<Tower>) {
  var x = run.left
  while x < run.right {
    while next < previous.size and previous[next].right <= x { next += 1 }

    tower = match previous.get(next) {
      some(above) if above.left <= x => Tower {
        ..above,
        left: x,
        right: min(above.right, run.right),
      }
      some(above) => Tower { left: x, right: min(above.left, run.right), top: run.top }
      none => Tower { left: x, right: run.right, top: run.top }
    }

    towers.push(tower)
    x = tower.right
  }
}

// The largest rectangle under a histogram. `rising` is scratch space for the towers that may still
// spread to the right, each taller than the one before.
fn keep_largest(towers: [Tower], run: Area, edit rising: List<Tower>, edit best: Area) {
  for tower in towers {
    var left = tower.left
    while rising.last() is some(last) and last.top <= tower.top {
      left = last.left
      keep_larger(edit best, Area { left, top: last.top, right: tower.left, bottom: run.bottom })
      _ = rising.pop()
    }

    rising.push(Tower { ..tower, left })
  }

  while rising.pop() is some(last) {
    keep_larger(edit best, Area { ..run, left: last.left, top: last.top })
  }
}

fn keep_larger(edit best: Area, block: Area) {
  if block.pixels() > best.pixels() { best = block }
}
