// Decides which files are worked on together.
import cores
import io
import ./command_line { Options }

// The most pictures that a core takes at once. They share its buffers, and are printed together.
const largest_batch = 64

// Batches stay small enough to make this many, so that the cores finish at about the same time.
const fewest_batches = 64

// What the cores and the memory are shared among.
pub type Sharing = files | frames | pipes | nothing

// A round starts where the one before it ends.
pub data Round { end: Size, sharing: Sharing }

// In a round that's shared among files, each core takes `batch_size` of them at once.
pub data Schedule { rounds: List<Round>, batch_size: Size }

pub fn Schedule.new(options: Options) -> Schedule {
  batches = options.files.chunks(largest_batch).list()
  inputs = cores.map(batches, batch => batch.map(file => Input.at(file.path()))).flatten()
  Schedule {
    rounds: divide(inputs, options.has_sheets(), 2 * cores.count()),
    batch_size: batch_size(options),
  }
}

// A short list is dealt out a picture at a time, so that every core gets some. So are runs and
// sheets, since a batch of those could fill the memory while it waits to be printed.
fn batch_size(options: Options) -> Size {
  if options.format is :runs or options.has_sheets() { return 1 }
  (options.files.size / fewest_batches).clamp(1, largest_batch)
}

// A pipe stands for anything that can be read only once, such as standard input or a device. A file
// is missing if it can't be looked up, and the reason is reported when its turn comes.
pub type Input = file(size: Size) | missing | pipe

// Standard input has no path.
pub fn Input.at(path: Path?) -> Input {
  named = path else return :pipe
  stat = (io.stat(named) catch _ { return :missing }) else return :missing
  if stat.kind is :file | :folder { :file(stat.size) } else { :pipe }
}

// A pipe is never in a round with other files, whose work may have to be dropped.
fn divide(inputs: [Input], are_sheets: Bool, reach: Size) -> List<Round> {
  var rounds = List<Round>(), end = 0
  for group in inputs.chunks_by(input => input is :pipe) {
    if group[0] is :pipe {
      end += group.size
      rounds.push(Round { end, sharing: :pipes })
      continue
    }

    counts: List<Size> = if are_sheets {
      round_sizes(group.map(input => if input is :file(size) { size } else { 0 }), reach)
    } else {
      [group.size]
    }

    for count in counts {
      end += count
      sharing: Sharing = if count > 1 { :files } else if are_sheets { :frames } else { :nothing }
      rounds.push(Round { end, sharing })
    }
  }

  rounds
}

// Returns how many sheets each round has. A sheet has its own if its file is larger than all the
// others within `reach` of it put together, since the other cores would soon be waiting for it.
fn round_sizes(file_sizes: [Size], reach: Size) -> List<Size> {
  claim result.sum() == file_sizes.size

  var rounds = List<Size>(), waiting: Size = 0
  for at, size in file_sizes {
    nearby = file_sizes[max(at - reach, 0)..min(at + reach + 1, file_sizes.size)]
    if 2 * size <= nearby.sum(each => i128(each)) {
      waiting += 1
      continue
    }

    if waiting > 0 { rounds.push(waiting) }
    rounds.push(1)
    waiting = 0
  }

  if waiting > 0 { rounds.push(waiting) }
  rounds
}
