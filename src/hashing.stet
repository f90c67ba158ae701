// A quick hash of bytes, for the program's own tables. No answer depends on it.

pub data Hasher { seed: u64 }

// A seed that nobody knows keeps a scene from being made to collide.
pub fn Hasher.random() -> Hasher { Hasher { seed: Random.bytes(8).load_le64(0) } }

pub inline fn Hasher.hash(self, bytes: [u8]) -> u64 {
  var prefixes = @prefixes()
  prefixes.hash(bytes)
}

// Hashes longer and longer prefixes of the same bytes, without starting over for each.
pub type Prefixes { seed: u64, state: u64, done: Size = 0 }

pub inline fn Hasher.prefixes(self) -> Prefixes {
  Prefixes { seed: @seed, state: @seed ^ 0x9e37_79b9_7f4a_7c15 }
}

pub inline fn Prefixes.hash(edit self, bytes: [u8]) -> u64 {
  while @done + 16 < bytes.size {
    @state = mix(bytes.load_le64(@done) ^ @seed, bytes.load_le64(@done + 8) ^ @state)
    @done += 16
  }

  (low, high) = if bytes.size >= 16 {
    (bytes.load_le64(bytes.size - 16), bytes.load_le64(bytes.size - 8))
  } else {
    (bytes.first_items(8).load_le64_padded(), bytes.last_items(8).load_le64_padded())
  }

  mix(mix(low ^ @seed, high ^ @state) ^ u64(bytes.size), 0xd6e8_feb8_6659_fd93)
}

inline fn mix(a: u64, b: u64) -> u64 { (a *% b) ^ a.mul_high(b) }
