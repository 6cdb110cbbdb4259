// Text that's waiting to be printed.
//
// A result is copied as it leaves isolated work or a helper thread, even past the memory limit, but
// its frozen parts are shared. They also take the same memory on whichever core they were made.

// Freezing a page copies it, so they're kept small.
const page_size = 60 * 1024

pub type Output { pub readonly pages: List<Frozen<Text>> = [], pub readonly rest: Text = "" }

pub fn Output.new() -> Output { Output {} }

pub fn Output.add(edit self, text: Str) {
  var left: Str = text
  while left.size >= page_size - @rest.size {
    fitting = left.first_bytes(page_size - @rest.size)
    @rest.add(fitting)
    @end_page()
    left = left[fitting.size..]
  }

  @rest.add(left)
}

pub fn Output.end_page(edit self) { @pages.push(Frozen.of(replace(edit @rest, ""))) }

pub fn Output.size(self) -> Int { @pages.sum(page => page.size) + @rest.size }
