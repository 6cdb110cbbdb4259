// The plain scan, written from the spec's words. It shares no code with the real one.
import ../area { Area }
import ../picture { Edge, Opacity, Picture }
import ../scans { Run }

pub data Scan { rows: List<List<Run>> }

pub fn Scan.new(picture: Picture) -> Scan {
  Scan { rows: picture.alpha.chunks(picture.width).map(runs_of) }
}

fn runs_of(row: [u8]) -> List<Run> {
  var found = List<Run>()
  for x, alpha in row {
    opacity: Opacity = if alpha == 0 { :clear } else if alpha < 255 { :translucent } else { :solid }
    if found.last() is some(last) and last.opacity == opacity {
      found[found.size - 1].right += 1
    } else {
      found.push(Run { left: u32(x), right: u32(x + 1), opacity })
    }
  }

  found
}

// Returns the runs of row `y` that end to the right of column `x`.
pub fn Scan.row_from(self, x: Edge, y: Int) -> [Run] {
  row = @rows[y]
  row[row.partition_point(run => run.right <= x)..]
}

// Returns the part of a run, which is in row `y`, that's inside `area`.
pub fn clipped(run: Run, area: Area, y: Int) -> Area {
  Area {
    left: max(Int(run.left), area.left),
    top: y,
    right: min(Int(run.right), area.right),
    bottom: y + 1,
  }
}
