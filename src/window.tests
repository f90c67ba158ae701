import system { FakeDisk }

with Fs, Disk, FileInfo, FileControl = FakeDisk.new()

test "a file that shrinks while it's read fails, and gives no stale bytes" {
  Fs.files["scene"] = "abcdefgh".bytes
  file = io.open("scene")
  var input = Window(file, capacity: 4)
  expect input.read(0, 4) == "abcd".bytes

  io.open_to_write("scene").resize(6)
  expect input.read(4, 4) fails io.Error { reason: :changed, .. }
}
