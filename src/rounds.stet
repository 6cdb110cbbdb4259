// Decides which sheets are worked on together. Each of those gets one core, while a sheet that has
// a round to itself shares its frames among them all.

// Returns how many files each round has. A file has its own if it's larger than all the others
// within `reach` of it put together, since the other cores would soon be waiting for it.
pub fn round_sizes(file_sizes: [Size], reach: Size) -> List<Size> {
  claim result.sum() == file_sizes.size

  var rounds = List<Size>(), waiting: Size = 0
  for at, size in file_sizes {
    nearby = file_sizes[max(at - reach, 0)..min(at + reach + 1, file_sizes.size)]
    if 2 * size <= nearby.sum(each => i128(each)) {
      waiting += 1
      continue
    }

    if waiting > 0 { rounds.push(waiting) }
    rounds.push(1)
    waiting = 0
  }

  if waiting > 0 { rounds.push(waiting) }
  rounds
}
