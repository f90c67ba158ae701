// The different paths of the moved scene, packed into one list of bytes.
//
// Most start with the folder of a mapping, so each is kept as an entry, which has a folder's number
// in LEB128, the rest of the path, and a newline, which no path holds. Folder 0 is empty.
import leb128
import ./hashing { Hasher }
import ./paths { Location }
import ./slots { Slots }

// Uses of paths that are yet to be added. They're added many at a time, so that the table's memory
// can be fetched ahead.
pub type Uses { hasher: Hasher, entries: List<u8> = [], items: List<Use> = [], moved: Size = 0 }

data Use { start: Size, end: Size, at: Size, hash: u64 = 0, likely_id: AssetId = 0 }

pub fn Uses.new(hasher: Hasher) -> Uses { Uses { hasher } }

// `rest` is what follows the folder in the path, and `at` is the use's offset in the scene.
pub inline fn Uses.add(edit self, folder: Size, rest: [u8], at: Size, is_moved: Bool) {
  start = @entries.size
  leb128.put(edit @entries, u64(folder))
  @entries.extend(rest)
  @entries.push('\n')
  @items.push(Use { start, end: @entries.size, at, hash: hash_of(folder, rest, @hasher) })
  @moved += Int(is_moved)
}

pub fn Uses.count(self) -> Size { @items.size }

inline fn hash_of(folder: Size, rest: [u8], hasher: Hasher) -> u64 {
  Hasher { seed: hasher.seed +% u64(folder) *% 0x9e37_79b9_7f4a_7c15 }.hash(rest)
}

// Collects the paths, and keeps each only once.
pub type Assets { hasher: Hasher, list: AssetList, slots: Slots = Slots.with_room_for(1) }

pub fn Assets.new(hasher: Hasher, take folders: List<List<u8>>) -> Assets {
  Assets { hasher, list: AssetList { folders } }
}

pub simd fn Assets.add(edit self, edit uses: Uses) {
  edit items = uses.items
  for i in 0..items.size {
    if items.get(i + 16) is some(later) { @slots.prefetch(later.hash) }
    items[i].likely_id = @slots.first(items[i].hash) else 0
  }

  for i, use in items {
    if items.get(i + 12) is some(later) { @list.prefetch(later.likely_id) }
    entry = uses.entries[use.start..use.end]
    id = if use.likely_id > 0 and @list.has_at(use.likely_id, entry) {
      use.likely_id
    } else {
      @find_or_add(entry, use)
    }

    if use.at < @list.first_use(id) { @list.records.store_le64(id - first_use_size, u64(use.at)) }
  }

  @list.uses += items.size
  @list.moved_uses += uses.moved
}

fn Assets.find_or_add(edit self, entry: [u8], use: Use) -> AssetId {
  new_id = @list.records.size + first_use_size
  if @slots.find_or_add(use.hash, new_id, id => @list.has_at(id, entry)) is some(id) { return id }

  @list.records.put_le64(u64(use.at))
  @list.records.extend(entry)
  @list.count += 1
  if @list.count == @slots.room() { @grow() }
  new_id
}

fn Assets.grow(edit self) {
  @slots = Slots.with_room_for(@list.count + 1)
  @list.each_id(id => {
    entry = @list.entry(id)
    _ = @slots.find_or_add(hash_of(entry.folder, entry.rest, @hasher), id, _ => false)
  })
}

// Hands over the paths, and starts again with none.
pub fn Assets.take_list(edit self) -> AssetList {
  take replace(edit self, Assets(@hasher, @list.folders)).list
}

// A record has the offset of a path's first use, in eight bytes, and then the path's entry.
const first_use_size = 8

// The offset of an asset's entry among the records.
pub type AssetId = Size

data Entry { folder: Size, rest: [u8], end: Size }

pub type AssetList {
  folders: List<List<u8>> = [],
  records: List<u8> = [],
  pub readonly count: Size = 0,
  pub readonly uses: Size = 0,
  pub readonly moved_uses: Size = 0,
}

pub fn AssetList.new() -> AssetList { AssetList {} }

// A number that no other asset has, and that's below `number_limit`.
pub inline fn number_of(id: AssetId) -> Size { id / first_use_size }

pub fn AssetList.number_limit(self) -> Size { number_of(@records.size) + 1 }

pub inline fn AssetList.prefetch(self, id: AssetId) {
  @records.prefetch(id - first_use_size)
  @records.prefetch(id + 40)
}

pub fn AssetList.first_use(self, id: AssetId) -> Size {
  Int(@records.load_le64(id - first_use_size))
}

inline fn AssetList.has_at(self, id: AssetId, entry: [u8]) -> Bool {
  @records[id..].starts_with(entry)
}

inline fn AssetList.entry(self, id: AssetId) -> Entry {
  var at: Int = id
  folder = leb128.read(@records, edit at) else panic("an entry starts with a number")
  rest = @records[at..].cut('\n').0
  Entry { folder: Int(folder), rest, end: at + rest.size + 1 }
}

// An asset's path and its location, in lists that can be used again for the next.
pub data Asset { path: List<u8> = [], location: Location = Location() }

pub simd fn AssetList.read(self, id: AssetId, edit asset: Asset) {
  entry = @entry(id)
  asset.path.clear()
  asset.path.extend(@folders[entry.folder])
  asset.path.extend(entry.rest)
  if not asset.location.read(asset.path) { panic("a path has a root, before a move and after it") }
}

// Returns the asset whose record is at `cursor`, which starts at 0, and moves on to the next.
pub inline fn AssetList.next_id(self, edit cursor: Size) -> AssetId? {
  if cursor == @records.size { return none }
  id = cursor + first_use_size
  cursor = @entry(id).end
  id
}

pub fn AssetList.each_id(self, visit: fn(AssetId)) {
  var cursor: Size = 0
  while @next_id(edit cursor) is some(id) { visit(id) }
}
