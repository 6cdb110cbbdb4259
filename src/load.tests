import system { FakeDisk }

test "a large file that isn't a picture is refused from its first piece"
    with Fs, Disk, FileInfo, FileControl = FakeDisk.new() {
  Fs.files["movie"] = List.filled(3 * piece_size, u8(7))
  var loader = Loader()
  expect loader.load_file("movie") fails UnknownFormat {}
  expect Disk.read_at.calls.size + Disk.read_at_yielding.calls.size == 1
}
