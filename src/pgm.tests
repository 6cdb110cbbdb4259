test "a header may have comments, and pixels may look like blanks" {
  expect decode("P5 # made by hand\r\n2\t1\n# 7\n255\n\n ")
    == Picture { width: 2, height: 1, alpha: [10, 32] }
}

test "each kind of damage is named" {
  expect decode("P52 1 255 ab") fails PgmError.bad_header
  expect decode("P5 2 -1 255 ab") fails PgmError.bad_header
  expect decode("P5 2 1 # unfinished") fails PgmError.bad_header
  expect decode("P5 2 1 255") fails PgmError.bad_header
  expect decode("P5 99999999999999999999 1 255 a") fails PgmError.bad_header
  expect decode("P5 0 1 255 ") fails PgmError.bad_size
  expect decode("P5 1 2147483648 255 ") fails PgmError.bad_size
  expect decode("P5 2 1 65535 abcd") fails PgmError.not_bytes
  expect decode("P5 2147483647 2147483647 255 a") fails PgmError.too_few_pixels
  expect decode("P5 2 1 255 abc") fails PgmError.too_many_pixels
}

test "a file that's cut short anywhere is refused" {
  file = "P5 #c\n2 2 255\nabcd"
  expect decode(file.bytes[..each(0..file.size)]) fails PgmError(_)
}
