// Works through the rounds and prints their files in order, trying again any that's crowded out.
//
// 1. Work that runs out of memory while it shares it fails with `Postponed` (`isolate`).
// 2. That ends its round, once the files before it are printed (`print_round`). Output that's
//    waiting behind it is dropped, since that holds memory, and work that's under way is canceled.
// 3. Canceled work fails with `Postponed` too (`give_way`). If it has finished by the time that it
//    notices, a little of it is kept, so that a slow picture isn't planned twice (`attempt`).
// 4. The postponed file and the next few are taken alone, sharing nothing, and a file that runs out
//    then is refused. After that, the round goes on (`print_all`).
import cores
import tasks
import ./output { Outcome, Refusal, Totals, print_outcomes }
import ./rounds { Input, Round, Schedule, Sharing }

// What's kept takes memory from the file that's being tried again.
const most_kept_bytes = 1024 * 1024

// The work has to be done again later. Only this module fails with it, or catches it.
type Postponed {}

// Whether work has another try coming. A pipe hasn't, since it can be read only once.
pub table can_postpone(sharing: Sharing) -> Bool {
  :files or :frames  => true
  :pipes or :nothing => false
}

// `work` returns the outcomes of the files from one position in the list up to another.
pub fn print_all(
  schedule: Schedule,
  work: concurrent fn(Size, Size, Sharing) -> List<Outcome> fails Postponed,
) -> Totals {
  with Progress = Ledger { stretch: cores.count() * schedule.batch_size } {
    for round in schedule.rounds {
      while Progress.next_file() < round.end {
        if Progress.take_kept() is some(batch) {
          print_batch(batch)
          continue
        }

        alone = Round { end: Progress.next_file() + 1, sharing: :nothing }
        next = if Progress.is_crowded() { alone } else { round }
        print_round(next, schedule.batch_size, work) catch Postponed(_) { Progress.start_stretch() }
      }
    }

    Progress.printed()
  }
}

// Prints the rest of a round, or as far as the first file that's postponed.
fn print_round(
  round: Round,
  batch_size: Size,
  work: concurrent fn(Size, Size, Sharing) -> List<Outcome> fails Postponed,
) {
  (first, size) = (Progress.next_file(), if round.sharing is :files { batch_size } else { 1 })
  cores.fold(
    List.filled_by((round.end - first).ceil_div(size), i => first + i * size),
    :in_order,
    (),
    start => attempt(start, min(start + size, round.end), round.sharing, work),
    (edit _, take batch) => print_batch(batch),
  )
}

fn attempt(
  start: Size,
  end: Size,
  sharing: Sharing,
  work: concurrent fn(Size, Size, Sharing) -> List<Outcome> fails Postponed,
) -> Batch {
  batch = Batch { files: end - start, outcomes: work(start, end, sharing) }
  if not is_canceled(sharing) { return batch }

  // Reading and planning can't be interrupted, so this work may have taken long.
  Progress.keep(start, batch)
  fail Postponed {}
}

fn print_batch(batch: Batch) {
  Progress.advance(batch.files, print_outcomes(batch.outcomes))
}

// Running out of memory or stack stops just this work on a file, and not the whole command.
pub fn isolate<T: Copy + Owned>(
  name: Str,
  noun: Str,
  sharing: Sharing,
  work: concurrent fn() -> T fails Refusal | Postponed,
) -> T {
  tasks.isolated(() => work()) catch tasks.StopReport(stop) {
    // The report doesn't say whether the work would have fitted by itself.
    if can_postpone(sharing) { fail Postponed {} }
    if stop.reason is not :memory { fail Refusal { message: "{name}: {stop}" } }
    fail Refusal { message: "{name}: there isn't enough memory for this {noun}" }
  }
}

// Isolates work on several files. If it's stopped, they're all postponed.
pub fn isolate_batch<T: Copy + Owned>(work: concurrent fn() -> T fails Postponed) -> T {
  tasks.isolated(() => work()) catch _ { fail Postponed {} }
}

// Isolates work on an atlas's picture, which may be a pipe that the schedule didn't know of.
pub fn isolate_picture_at<T: Copy + Owned>(
  name: Str,
  path: Path,
  sharing: Sharing,
  work: concurrent fn() -> T fails Refusal | Postponed,
) -> T {
  if Input.at(path) is not :pipe { return isolate(name, "picture", sharing, work) }

  // Another file may end this round, and what had been read from the pipe would be lost.
  if sharing is :files { fail Postponed {} }
  isolate(name, "picture", :pipes, work)
}

// Fails if an earlier file has ended the round.
pub fn give_way(sharing: Sharing) {
  if is_canceled(sharing) { fail Postponed {} }
}

// A cancel makes reads fail, so a refusal only stands if the work hasn't been canceled.
pub fn confirm(refusal: Refusal, sharing: Sharing) -> Outcome {
  give_way(sharing)
  :refused(refusal.message)
}

// In any other kind of round, there's no earlier file that can be postponed.
fn is_canceled(sharing: Sharing) -> Bool { sharing is :files and not tasks.yield_now() }

// The outcomes of one file, or of several in a row.
data Batch { files: Size, outcomes: List<Outcome> }

fn Batch.bytes(self) -> Int {
  @outcomes.sum(outcome => match outcome {
    :trimmed(output, _, _) => output.size()
    :refused(message) => message.size
  })
}

// This is a port, and not the fold's accumulator, so that it outlasts a round that fails.
locked port Progress = Ledger {
  next_file,
  printed,
  advance,
  keep,
  take_kept,
  start_stretch,
  is_crowded,
}

type Ledger {
  files_printed: Size = 0,
  totals: Totals = Totals {},
  kept: Map<Size, Batch> = Map(),  // by the position of each batch's first file
  alone_until: Int = 0,            // the files before this position are taken alone
  stretch: Int,                    // how many will be, when a file is next postponed
}

fn Ledger.next_file(self) -> Size { @files_printed }

fn Ledger.printed(self) -> Totals { @totals }

fn Ledger.advance(edit self, files: Size, totals: Totals) {
  @files_printed += files
  @totals.add(totals)
}

fn Ledger.keep(edit self, start: Size, take batch: Batch) {
  bytes = batch.bytes() + @kept.map((_, each) => each.bytes()).sum()
  if bytes <= most_kept_bytes { @kept[start] = batch }
}

fn Ledger.take_kept(edit self) -> Batch? { @kept.swap_remove(@files_printed) }

// Each stretch is twice as long as the last, so little is dropped even if no two files fit
// together.
fn Ledger.start_stretch(edit self) {
  @alone_until = @files_printed + @stretch
  @stretch *= 2
}

// Files are also taken alone until every kept batch is printed, since a round would do those again.
fn Ledger.is_crowded(self) -> Bool { @files_printed < @alone_until or not @kept.is_empty() }
