// What the work on files produces, while it waits to be printed.
import ./output { Outcome }

// What's kept takes memory from the file that's being tried again.
const most_kept_bytes = 1024 * 1024

// The outcomes of one file, or of several in a row.
pub data Finished { files: Size, outcomes: List<Outcome> }

// Work that ended after its round was cut short, by the position of its first file.
pub locked port LateWork = Kept { offer, remove, is_empty }

pub type Kept { batches: Map<Size, Finished> = Map() }

pub fn Kept.new() -> Kept { Kept {} }

fn Kept.offer(edit self, start: Size, take finished: Finished) {
  // A failure may only mean that a read was canceled.
  if finished.outcomes.any(outcome => outcome is :refused(_)) { return }

  bytes = finished.bytes() + @batches.map((_, batch) => batch.bytes()).sum()
  if bytes <= most_kept_bytes { @batches[start] = finished }
}

fn Kept.remove(edit self, start: Size) -> Finished? { @batches.swap_remove(start) }

fn Kept.is_empty(self) -> Bool { @batches.is_empty() }

fn Finished.bytes(self) -> Int {
  @outcomes.sum(outcome => if outcome is :trimmed(output, _, _) { output.size() } else { 0 })
}
