import ./samples { painting, pgm_of }

fn streamed(file: [u8], buffer_size: Int) -> Scan? {
  loaded = min(file.size, buffer_size)
  var buffer = List.filled(buffer_size, u8(7))
  buffer[..loaded].copy_from(file[..loaded])
  scan(:bytes(file), file.size, edit buffer, loaded)
}

test "pieces of any size give the same scan as the whole file" (seed: u32, extra: u16) {
  picture = painting(seed)
  expect streamed(pgm_of(picture), 16 + Int(extra) % 1000) == Scan(picture)
}

test "a damaged file, or a header longer than a piece, is left to the plain reader" {
  file = each("P5 2 1 255 a", "P5 2 1 255 abc", "P5 2 1 25 ab", "P5 #remark\n2 1 255 ab", "")
  expect streamed(file, 16) is none
}

test "a file that ends early is left to the plain reader" {
  var buffer = copy "P5 2 2 255 ab".bytes
  expect scan(:bytes("P5 2 2 255 ab"), 15, edit buffer, 13) is none
}
