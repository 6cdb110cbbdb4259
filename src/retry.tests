import io
import sim
import server/scenarios { CommandResult, run_command, start_command }
import ./output { Output }
import ./tallies { Tally }

fn trimmed(text: Str) -> Outcome {
  var output = Output()
  output.add(text)
  :trimmed(output, Tally {}, 1)
}

// Stands in for a file. A cancel makes a slow read fail, but doesn't stop slow planning.
type FakeFile = quick | damaged | crowded | slow_to_read | slow_to_plan
type FakeFiles = List<FakeFile> where it.size <= 24

fn FakeFile.trim(self, position: Int, sharing: Sharing) -> Outcome {
  match self {
    :quick => {}
    :damaged => return confirm(Refusal { message: "{position}: damaged" }, sharing)
    :crowded => if sharing is :files {
      _ = tasks.sleep(1ms)
      fail Postponed {}
    }
    :slow_to_read => if tasks.sleep(1s) is not :woke {
      return confirm(Refusal { message: "{position}: canceled" }, sharing)
    }
    :slow_to_plan => _ = tasks.sleep(1s)
  }

  trimmed("{position}\n")
}

// Returns the exit code.
fn print_fakes(files: [FakeFile], batch_size: Size) -> u8 {
  schedule = Schedule { rounds: [Round { end: files.size, sharing: :files }], batch_size }
  totals = print_all(schedule, (start, end, sharing) => {
    List.filled_by(end - start, i => files[start + i].trim(start + i, sharing))
  }) catch io.Error(_) {
    return 3
  }

  expect totals.refusals == files.count(file => file is :damaged)
  expect totals.sprites == files.size - totals.refusals
  0
}

fn expect_each_once(files: [FakeFile]) {
  var stdout = "", stderr = ""
  for at, file in files {
    if file is :damaged { stderr += "sprite-trim: {at}: damaged\n" } else { stdout += "{at}\n" }
  }

  expect run_command("") == CommandResult { stdout, stderr }
}

test "every file is answered once and in order, whichever are postponed" (files: FakeFiles)
    with scenarios {
  batch_size = each(1, 3)
  scenarios.run(() => print_fakes(files, batch_size), autostart: false, () => {
    expect_each_once(files)
  })
}

test "late work that failed is done again" with scenarios {
  files = [FakeFile.crowded, :slow_to_read, :slow_to_plan, :damaged]
  scenarios.run(() => print_fakes(files, 1), autostart: false, () => {
    simulate(only: [], () => expect_each_once(files))
  })
}

test "lost output ends the list, even if a later file is postponed" with scenarios {
  files = [FakeFile.slow_to_plan, :crowded, :slow_to_read]
  scenarios.run(() => print_fakes(files, 1), autostart: false, () => {
    process = start_command("")
    process.close_output()

    // A second try of the first file would take another second.
    expect process.wait_for_exit(1500ms) == 3
  })
}

test "late work is kept up to a megabyte in all" {
  var ledger = Ledger { stretch: 1 }
  for start, bytes in [2_000_000, 600_000, 600_000, 400_000] {
    ledger.keep(start, Batch { files: 1, outcomes: [trimmed("x".repeat(bytes))] })
  }

  for bytes in [0, 600_000, 0, 400_000] {
    expect ledger.is_crowded()
    expect (ledger.take_kept()?.bytes() else 0) == bytes
    ledger.advance(1, Totals {})
  }

  expect not ledger.is_crowded()
}
