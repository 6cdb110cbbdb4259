test "the pages and the rest are all that was added, in order" (words: List<(Text, u8, Bool)>) {
  var output = Output(), expected = ""
  for (word, count, ends_page) in words {
    text = word.repeat(10 * Int(count))
    output.add(text)
    expected.add(text)
    if ends_page { output.end_page() }
    expect output.rest.size < page_size
  }

  expect output.pages.all(page => page.size <= page_size)
  expect output.pages.map(page => page.value).join("") + output.rest == expected
}

test "a number may come anywhere near a page's end" {
  (before, number) = ("x".repeat(page_size - each(0..24)), each(7, Int.min_value()))
  var output = Output()
  output.add(before)
  output.add_number(number)
  expect output.rest.size < page_size
  expect output.pages.map(page => page.value).join("") + output.rest == "{before}{number}"
}
