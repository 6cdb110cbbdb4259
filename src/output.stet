// Holds each file's text until its turn comes, and then prints it.
import io
import system
import ./tallies { Tally }

// Text is kept and written a page at a time. Freezing a page copies it, so they're kept small.
const page_size = 60 * 1024

const longest_number = "{Int.min_value()}".size

// A result is copied as it leaves isolated work or a helper thread, even past the memory limit, but
// its frozen parts are shared. They also take the same memory on whichever core they were made.
pub type Output { pages: List<Frozen<Text>> = [], pub readonly rest: Text = "" }

pub fn Output.new() -> Output { Output {} }

pub inline fn Output.add(edit self, text: Str) {
  if text.size < page_size - @rest.size { @rest.add(text) } else { @add_across_pages(text) }
}

// This is quicker than making a text of the number first.
pub fn Output.add_number(edit self, number: Int) {
  if longest_number >= page_size - @rest.size { @end_page() }
  @rest.add_int(number)
}

fn Output.add_across_pages(edit self, text: Str) {
  var left: Str = text
  while left.size >= page_size - @rest.size {
    fitting = left.first_bytes(page_size - @rest.size)
    @rest.add(fitting)
    @end_page()
    left = left[fitting.size..]
  }

  @rest.add(left)
}

pub fn Output.end_page(edit self) { @pages.push(Frozen.of(replace(edit @rest, ""))) }

pub fn Output.size(self) -> Int { @pages.sum(page => page.size) + @rest.size }

// Why a file gets no rectangles. The message starts with the file's name.
pub data Refusal { message: Text }

// What there is to print for a picture, for some of a sheet's frames, or for a refused file.
pub type Outcome = trimmed(output: Output, tally: Tally, sprites: Size) | refused(message: Text)

// What has been printed. A sprite is a picture or a frame.
pub data Totals { tally: Tally = Tally {}, sprites: Int = 0, refusals: Int = 0 }

pub fn Totals.add(edit self, other: Totals) {
  @tally.add(other.tally)
  @sprites += other.sprites
  @refusals += other.refusals
}

pub fn print_outcomes(outcomes: [Outcome]) -> Totals {
  var totals = Totals {}, unwritten = ""
  for outcome in outcomes {
    match outcome {
      :trimmed(output, tally, sprites) => {
        for page in output.pages { gather(edit unwritten, page) }
        gather(edit unwritten, output.rest)
        totals.add(Totals { tally, sprites })
      }
      :refused(message) => {
        flush(edit unwritten)
        _ = io.report(1, "sprite-trim: {system.unquoted_line(message)}")
        totals.refusals += 1
      }
    }
  }

  flush(edit unwritten)
  totals
}

// Each write is a system call, so short texts wait until they fill a page.
fn gather(edit unwritten: Text, text: Str) {
  unwritten.add(text)
  if unwritten.size >= page_size { flush(edit unwritten) }
}

fn flush(edit unwritten: Text) {
  if not unwritten.is_empty() { io.write_stdout(unwritten) }
  unwritten.clear()
}

// A single sprite needs no total.
pub fn print_total(totals: Totals, noun: Str) {
  if totals.sprites > 1 {
    io.write_stdout("{totals.sprites} {noun}: {totals.tally.summary()}\n")
  }
}
