import ./output { Output }
import ./tallies { Tally }

fn of_size(bytes: Size) -> Finished {
  var output = Output()
  output.add("x".repeat(bytes))
  Finished { files: 1, outcomes: [:trimmed(output, Tally {}, 1)] }
}

test "late work is kept up to a megabyte in all" {
  var kept = Kept()
  for start, bytes in [2_000_000, 600_000, 600_000, 400_000] { kept.offer(start, of_size(bytes)) }

  for start, bytes in [0, 600_000, 0, 400_000] {
    expect (kept.remove(start)?.bytes() else 0) == bytes
  }

  expect kept.is_empty()
}

test "late work that failed is done again" {
  var kept = Kept(), finished = of_size(1)
  finished.outcomes.push(:refused("canceled"))
  kept.offer(0, finished)
  expect kept.is_empty()
}
