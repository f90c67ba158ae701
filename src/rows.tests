test "a byte is found at any position, in a run of any size" {
  for size in 0..3 * row_size + 2 {
    var bytes = List.filled(size, u8(0))
    expect not any(bytes, byte => byte == 1)
    for at in 0..size {
      bytes[at] = 1
      expect any(bytes, byte => byte == 1)
      bytes[at] = 0
    }
  }
}
