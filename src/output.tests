test "the pages and the rest are all that was added, in order" (words: List<(Text, u8, Bool)>) {
  var output = Output(), expected = ""
  for (word, count, ends_page) in words {
    text = word.repeat(10 * Int(count))
    output.add(text)
    expected.add(text)
    if ends_page { output.end_page() }
    expect output.rest.size < page_size
  }

  expect output.pages.all(page => page.size <= page_size)
  expect output.pages.map(page => page.value).join("") + output.rest == expected
}
