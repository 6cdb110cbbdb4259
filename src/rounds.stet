// Decides which files are worked on together.

// What the cores and the memory are shared among. Work that runs out of memory is postponed until
// it shares nothing, unless it's on a pipe, which can be read only once.
pub table Sharing | can_postpone: Bool {
  files           | true
  frames          | true
  pipes           | false
  nothing         | false
}

// A round starts where the one before it ends.
pub data Round { end: Size, sharing: Sharing }

// A pipe has no size. It's never in a round with other files, whose work may have to be dropped.
pub fn divide(file_sizes: [Size?], are_sheets: Bool, reach: Size) -> List<Round> {
  var rounds = List<Round>(), end = 0
  for group in file_sizes.chunks_by(size => size is none) {
    if group[0] is none {
      end += group.size
      rounds.push(Round { end, sharing: :pipes })
      continue
    }

    counts: List<Size> = if are_sheets {
      round_sizes(group.filter_map(size => size), reach)
    } else {
      [group.size]
    }

    for count in counts {
      end += count
      sharing: Sharing = if count > 1 { :files } else if are_sheets { :frames } else { :nothing }
      rounds.push(Round { end, sharing })
    }
  }

  rounds
}

// Returns how many sheets each round has. A sheet has its own if its file is larger than all the
// others within `reach` of it put together, since the other cores would soon be waiting for it.
fn round_sizes(file_sizes: [Size], reach: Size) -> List<Size> {
  claim result.sum() == file_sizes.size

  var rounds = List<Size>(), waiting: Size = 0
  for at, size in file_sizes {
    nearby = file_sizes[max(at - reach, 0)..min(at + reach + 1, file_sizes.size)]
    if 2 * size <= nearby.sum(each => i128(each)) {
      waiting += 1
      continue
    }

    if waiting > 0 { rounds.push(waiting) }
    rounds.push(1)
    waiting = 0
  }

  if waiting > 0 { rounds.push(waiting) }
  rounds
}
