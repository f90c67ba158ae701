// Finds the few assets that a listed file might stand for.
//
// An asset's anchor is its key, up to any frame pattern. A listed file can only stand for the asset
// if its own key starts with that anchor, so anchors are looked up by the hashes of its prefixes.
import cores
import masks
import ./assets { Asset, AssetId, AssetList }
import ./crowds { Crowd }
import ./frames
import ./hashing { Hasher }
import ./paths { Location, block_size }
import ./slots { Slots }

// How a listed key looks at the end of an anchor.
type Ending =
  | after_name     // The anchor is a whole key.
  | before_number  // A frame number or a pattern comes next.
  | within_number  // The same, but the anchor ends with a byte that could start one.

data Anchor { id: AssetId, hash: u64, size: Size, ending: Ending }

pub type Anchors {
  hasher: Hasher,
  firsts: Slots,
  others: Map<AssetId, List<AssetId>> = Map(),  // The assets that share a first one's slot.
  crowds: Map<AssetId, Crowd> = Map(),          // Where those are many, all of them and the first.

  // These two rule out most prefixes. `sizes` has a mask for each block of a key and each Ending.
  sizes: List<[u64; 3]> = [],
  filter: List<u64>,
}

pub fn Anchors.of(assets: AssetList, hasher: Hasher, crowd_size: Size) -> Anchors {
  filter = List.filled(1 << (assets.count / 8).bit_width(), u64(0))
  (anchors, _) = cores.fold_stream(
    Size(0),
    (edit cursor) => next_batch(assets, edit cursor),
    :any_order,
    Anchors { hasher, firsts: Slots.with_room_for(assets.count), filter },
    (take ids) => {
      var asset = Asset {}
      ids.map(id => {
        assets.read(id, edit asset)
        anchor_of(id, asset.location, hasher)
      })
    },
    (edit anchors, take batch) => for i, anchor in batch {
      if batch.get(i + 8) is some(later) { anchors.firsts.prefetch(later.hash) }
      anchors.add(anchor)
    },
  )

  anchors.with_crowds(assets, crowd_size)
}

fn Anchors.with_crowds(take self, assets: AssetList, crowd_size: Size) -> Anchors {
  for first, others in @others {
    if others.size < crowd_size { continue }
    var crowd = Crowd(), asset = Asset {}
    for id in [first] + others {
      assets.read(id, edit asset)
      crowd.add(id, asset.location)
    }

    @crowds.put(first, crowd)
  }

  self
}

fn next_batch(assets: AssetList, edit cursor: Size) -> List<AssetId>? {
  var ids = List<AssetId>()
  while ids.size < 2048 and assets.next_id(edit cursor) is some(id) { ids.push(id) }
  if ids.is_empty() { none } else { ids }
}

fn anchor_of(id: AssetId, location: Location, hasher: Hasher) -> Anchor {
  key = location.key()
  size = frames.first_pattern_start(location) else key.size
  ending: Ending = if size == key.size {
    :after_name
  } else if frames.may_start_frame(key[size - 1]) {
    :within_number
  } else {
    :before_number
  }

  Anchor { id, hash: hasher.hash(key[..size]), size, ending }
}

fn Anchors.add(edit self, anchor: Anchor) {
  @sizes.grow_to(anchor.size / block_size + 1, [0; 3])
  @sizes[anchor.size / block_size][Int(anchor.ending)] |= u64(1) << (anchor.size % block_size)
  @filter[@filter_index(anchor.hash)] |= filter_bits(anchor.hash)
  if @firsts.find_or_add(anchor.hash, anchor.id, _ => true) is some(first) {
    @others.get_or_insert(first, []).push(anchor.id)
  }
}

inline fn Anchors.filter_index(self, hash: u64) -> Size {
  Int((hash >> 12) & u64(@filter.size - 1))
}

inline fn filter_bits(hash: u64) -> u64 {
  (u64(1) << Int(hash & 63)) | (u64(1) << Int((hash >> 6) & 63))
}

// Visits the hash of each anchor that the location's key starts with, and of few other prefixes.
pub inline fn Anchors.each_prefix(self, listed: Location, visit: fn(u64)) {
  key = listed.key()
  var prefixes = @hasher.prefixes(), last_slash: u64 = 0, last_start: u64 = 0
  for number, sizes in @sizes.first_items(key.size / block_size + 1) {
    at = number * block_size
    block = listed.key_block(at)
    slashes = masks.bitmask_x64(k => block[k] == '/')
    starts = masks.bitmask_x64(k => frames.may_start_frame(block[k]))
    after_starts = (starts <<% 1) | last_start
    var ends = (((slashes <<% 1) | last_slash) & sizes[Int(Ending.after_name)])
      | (starts & ~after_starts & sizes[Int(Ending.before_number)])
      | (starts & after_starts & sizes[Int(Ending.within_number)])
    ends &= paths.first_bits(key.size + 1 - at)
    while ends != 0 {
      hash = prefixes.hash(key[..at + masks.first_set_bit(ends)])
      if filter_bits(hash) & ~@filter[@filter_index(hash)] == 0 { visit(hash) }
      ends = masks.clear_first_set_bit(ends)
    }

    (last_slash, last_start) = (slashes >> 63, starts >> 63)
  }
}

pub inline fn Anchors.prefetch(self, hash: u64) { @firsts.prefetch(hash) }

// Returns one of the assets whose anchors may have this hash. `others_like` gives the rest.
pub inline fn Anchors.first(self, hash: u64) -> AssetId? { @firsts.first(hash) }

pub inline fn Anchors.others_like(self, first: AssetId) -> [AssetId] { @others.get(first) else [] }

pub inline fn Anchors.crowd_of(self, first: AssetId) -> read Crowd? { @crowds.get(first) }
