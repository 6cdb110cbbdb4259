test "files of about one size share a round" {
  expect round_sizes([10, 12, 9, 11, 10], 2) == [5]
  expect round_sizes([0, 0], 2) == [2]
}

test "a file that outweighs those near it has a round to itself" {
  expect round_sizes([100, 1], 2) == [1, 1]
  expect round_sizes([1, 1, 100, 1, 1, 1, 100, 1, 1], 2) == [2, 1, 3, 1, 2]
  expect round_sizes([1, 1, 100, 1, 100, 1, 1], 2) == [7]
}

test "every file is in a round, and no round is empty" (file_sizes: List<Size>, reach: u8) {
  rounds = round_sizes(file_sizes, reach)
  expect rounds.sum() == file_sizes.size and not rounds.has(0)
}
