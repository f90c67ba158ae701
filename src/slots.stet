// A hash table of offsets into a list that its owner keeps.

// A slot is 0 if it's free. Otherwise it has an offset, below the top bits of that item's hash.
const offset_bits = 48
const offset_mask: u64 = (1 << offset_bits) - 1

// A search starts at the beginning of a bucket, whose slots can all be tested at once.
const bucket_size = 8

pub type Slots { slots: List<u64> }  // Their number is a power of two, and some are always free.

pub spec fn Slots.holds(self, offset: Int) -> Bool {
  any slot in @slots { slot != 0 and offset_in(slot) == offset }
}

pub fn Slots.with_room_for(count: Size) -> Slots {
  claim every offset: Size { not result.holds(offset) }

  var size = 64
  while room_in(size) < count { size *= 2 }
  Slots { slots: List.filled(size, 0) }
}

fn room_in(size: Size) -> Size { size / 5 * 4 }

pub fn Slots.room(self) -> Size { room_in(@slots.size) }

pub inline fn Slots.prefetch(self, hash: u64) { @slots.prefetch(@home(hash)) }

// Returns the first offset that may be for this hash. Adding others doesn't change which that is.
pub inline fn Slots.first(self, hash: u64) -> Size? {
  claim if result is some(offset) { @holds(offset) }

  home = @home(hash)
  bucket = @slots[home..home + bucket_size]
  var stops: u64 = 1 << bucket_size
  for k in 0..bucket_size {
    stops |= if ends_search(bucket[k], hash) { u64(1) << k } else { 0 }
  }

  slot = @slots[@candidate(hash, (home + stops.trailing_zeros()) & (@slots.size - 1))]
  if slot == 0 { none } else { offset_in(slot) }
}

// Returns the first offset that may be for this hash and passes `is_match`. If there's none, this
// adds `offset`, for which there has to be room.
pub inline fn Slots.find_or_add(
  edit self,
  hash: u64,
  offset: Size,
  is_match: fn(Size) -> Bool,
) -> Size? {
  require 0 < offset <= Int(offset_mask)
  claim if result is some(found) { self == old self and @holds(found) and is_match(found) }
  claim every other: Size {
    if @holds(other) { other == offset or (old self).holds(other) }
  }

  var index = @candidate(hash, @home(hash))
  while @slots[index] != 0 {
    if is_match(offset_in(@slots[index])) { return offset_in(@slots[index]) }
    index = @candidate(hash, @after(index))
  }

  @slots[index] = (hash & ~offset_mask) | u64(offset)
  none
}

inline fn offset_in(slot: u64) -> Size { Int(slot & offset_mask) }

inline fn Slots.home(self, hash: u64) -> Size { Int(hash & u64(@slots.size - bucket_size)) }

inline fn Slots.after(self, index: Size) -> Size { (index + 1) & (@slots.size - 1) }

// Whether the slot is free, or may be for this hash.
inline fn ends_search(slot: u64, hash: u64) -> Bool { (slot == 0) | ((slot ^ hash) <= offset_mask) }

inline fn Slots.candidate(self, hash: u64, from: Size) -> Size {
  var index = from
  while not ends_search(@slots[index], hash) { index = @after(index) }
  index
}
