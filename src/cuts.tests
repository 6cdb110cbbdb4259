import random
import ./plain/cuts as plain
import ./plain/plan { trim }
import ./plain/runs as plain_runs
import ./samples { any_area, painting }

test "any area gets the plain search's cut, whatever was cut before it" (seed: u32) {
  picture = painting(seed)
  (scan, plain_scan) = (Scan(picture), plain_runs.Scan(picture))
  var rng = random.new(seed), cutter = Cutter()
  for _ in 0..20 {
    rectangle = trim(plain_scan, any_area(picture, edit rng)) else continue
    if rectangle.is_solid { continue }
    expect cutter.best_cut(scan, rectangle.area).map(offer => (offer.split, offer.saving))
      == plain.best_cut(plain_scan, rectangle.area).map(offer => (offer.split, offer.saving))
  }
}
