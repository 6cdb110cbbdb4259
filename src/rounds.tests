import ./retry { can_postpone }

test "files of about one size share a round" {
  expect round_sizes([10, 12, 9, 11, 10], 2) == [5]
  expect round_sizes([0, 0], 2) == [2]
}

test "a file that outweighs those near it has a round to itself" {
  expect round_sizes([100, 1], 2) == [1, 1]
  expect round_sizes([1, 1, 100, 1, 1, 1, 100, 1, 1], 2) == [2, 1, 3, 1, 2]
  expect round_sizes([1, 1, 100, 1, 100, 1, 1], 2) == [7]
}

test "every file is in a round, and no round is empty" (file_sizes: List<Size>, reach: u8) {
  rounds = round_sizes(file_sizes, reach)
  expect rounds.sum() == file_sizes.size and not rounds.has(0)
}

test "a sheet by itself shares the cores among its frames, and pipes in a row share a round" {
  are_sheets = each(false, true)
  expect divide([:file(5), :file(5), :pipe, :pipe, :file(5)], are_sheets, 2) == [
    Round { end: 2, sharing: :files },
    Round { end: 4, sharing: :pipes },
    Round { end: 5, sharing: if are_sheets { :frames } else { :nothing } },
  ]
}

test "a pipe is never tried again, and any other file that has company can be" (
  inputs: List<Input>,
  are_sheets: Bool,
  reach: u8,
) {
  var start = 0
  for round in divide(inputs, are_sheets, reach) {
    expect round.end > start
    for input in inputs[start..round.end] {
      if input is :pipe {
        expect not can_postpone(round.sharing)
      } else {
        expect can_postpone(round.sharing) or round.end == start + 1
      }
    }

    start = round.end
  }

  expect start == inputs.size
}
