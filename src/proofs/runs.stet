// What the proof of the vector scan needs between one block and the next.
part of runs

// The row's runs so far begin at index `first`, and a new one starts at column `left`.
spec fn is_open_at(runs: [Run], first: Int, left: Int, picture: Picture, y: Int) -> Bool {
  is_start_of_row(runs, first, runs.size, picture, y)
    and if runs.size == first {
      left == 0
    } else {
      runs[runs.size - 1].right == left
        and runs[runs.size - 1].opacity != picture.opacity_at(left, y)
    }
}

spec fn ends_run(alpha: [u8], x: Int) -> Bool {
  0 <= x and x + 1 < alpha.size and opacity_of(alpha[x]) != opacity_of(alpha[x + 1])
}

proof fn stays_the_same(alpha: [u8], from: Int, to: Int) {
  require 0 <= from and to <= alpha.size
  require every x in from..to - 1 { not ends_run(alpha, x) }
  claim every x in from..to { opacity_of(alpha[x]) == opacity_of(alpha[from]) }
  decreases to - from

  if from + 1 < to { stays_the_same(alpha, from, to - 1) }
}
