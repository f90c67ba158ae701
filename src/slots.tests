import random

// Few tags and few homes, one of them the last bucket, so that searches collide and wrap around.
test "every offset is found again, and a hash keeps its first one" (seed: u32) {
  var rng = random.new(seed), slots = Slots.with_room_for(50), firsts = Map<u64, Size>()
  hashes = List.filled_by(
    slots.room(),
    _ => (u64(rng.below(12)) << offset_bits) | u64([0, 48, 56][rng.below(3)]),
  )
  for i, hash in hashes {
    expect slots.find_or_add(hash, i + 1, _ => false) is none
    _ = firsts.get_or_insert(hash, slots.first(hash) else 0)
  }

  for i, hash in hashes {
    expect slots.find_or_add(hash, 99, offset => offset == i + 1) == i + 1
    expect slots.first(hash) == firsts.get(hash)
  }
}
