import random
import system { FakeDisk }

with Fs, Disk, FileInfo, FileControl = FakeDisk.new()

test "the lines are those of the library's reader" (seed: u32, batch_size: u8) {
  var rng = random.new(seed)
  parts: List<List<u8>> = [['\n'], ['\r'], ['a'], byte_order_mark, List.filled(40, 'b')]
  Fs.files["in"] = List.filled_by(rng.below(20), _ => parts[rng.below(parts.size)]).flatten()
  var expected = List<List<u8>>(), found = List<List<u8>>(), source = LineSource(batch_size % 64)
  io.reader("in").each_line(line => expected.push(line))

  // The library gives a mark by itself one empty line, which means nothing in a listing.
  if io.read("in") == byte_order_mark { expected.clear() }

  file = io.open("in")
  while source.next(file, rng.bytes(rng.below(100))) is some(batch) {
    var at: Size = 0
    while next(batch, edit at) is some(line) { found.push(line) }
  }

  expect found == expected
}
