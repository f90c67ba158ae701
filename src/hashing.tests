test "a prefix has the same hash, whichever shorter ones came before it" (
  seed: u64,
  steps: List<u8>,
) {
  hasher = Hasher { seed }
  var prefixes = hasher.prefixes(), bytes = List<u8>()
  for step in steps {
    bytes.append(List.filled_by(step % 40, i => u8.wrap(i * 7 + step)))
    expect prefixes.hash(bytes) == hasher.hash(bytes)
  }
}
