// The different paths of the moved scene, packed into one list of bytes.
//
// Most start with the folder of a mapping, so each is kept as an entry, which has a folder's number
// in LEB128, the rest of the path, and a newline, which no path holds. Folder 0 is empty.
part proofs/assets

import leb128
import ./hashing { Hasher }
import ./paths { Location }
import ./slots { Slots }

// Uses of paths that are yet to be added. They're added many at a time, so that the table's memory
// can be fetched ahead.
pub type Uses {
  hasher: Hasher,
  entries: List<u8> = [],
  items: List<Use> = [],
  moved: Size = 0,
  pub readonly paths: ProofOnly<List<SplitPath>> = proof_only([]),
}
  claim @paths.size == @items.size and every i, use in @items {
    @paths[i].is_at(@entries, use.start) and use.end == use.start + @paths[i].entry().size
  }

// A path, as a folder's number and what follows that folder.
pub spec data SplitPath { folder: Size, rest: List<u8> }

pub spec fn SplitPath.joined(self, folders: [[u8]]) -> [u8] {
  (folders.get(@folder) else []) + @rest
}

data Use { start: Size, end: Size, at: Size, hash: u64 = 0, likely_id: AssetId = 0 }

pub fn Uses.new(hasher: Hasher) -> Uses { Uses { hasher } }

// `rest` is what follows the folder in the path, and `at` is the use's offset in the scene.
pub inline fn Uses.add(edit self, folder: Size, rest: [u8], at: Size, is_moved: Bool) {
  proved require not rest.has('\n')
  claim @paths == old @paths + [SplitPath { folder, rest }]

  start = @entries.size
  leb128.put(edit @entries, u64(folder))
  @entries.extend(rest)
  @entries.push('\n')
  @items.push(Use { start, end: @entries.size, at, hash: hash_of(folder, rest, @hasher) })
  @moved += Int(is_moved)
  @paths = proof_only(@paths + [SplitPath { folder, rest }])
}

pub fn Uses.count(self) -> Size { @items.size }

inline fn hash_of(folder: Size, rest: [u8], hasher: Hasher) -> u64 {
  Hasher { seed: hasher.seed +% u64(folder) *% 0x9e37_79b9_7f4a_7c15 }.hash(rest)
}

// Collects the paths, and keeps each only once.
pub type Assets { hasher: Hasher, list: AssetList, slots: Slots = Slots.with_room_for(1) }
  claim @is_indexed()

pub fn Assets.new(hasher: Hasher, take folders: List<List<u8>>) -> Assets {
  Assets { hasher, list: AssetList { folders } }
}

pub simd fn Assets.add(edit self, edit uses: Uses) {
  // No path is lost, taken for another or made up, whatever their hashes are.
  claim uses.paths == old uses.paths and @list.has_gained(old @list, uses.paths)

  for i in 0..uses.items.size {
    invariant every k in 0..i {
      uses.items[k].likely_id == 0 or @list.has_id(uses.items[k].likely_id)
    }

    if uses.items.get(i + 16) is some(later) { @slots.prefetch(later.hash) }
    uses.items[i].likely_id = @slots.first(uses.items[i].hash) else 0
  }

  for i, use in uses.items {
    invariant @list.has_gained(old @list, uses.paths[..i]) and @is_indexed()

    if uses.items.get(i + 12) is some(later) { @list.prefetch(later.likely_id) }
    entry = uses.entries[use.start..use.end]
    prove entry == uses.paths[i].entry()
    id = if use.likely_id > 0 and @list.has_at(use.likely_id, entry) {
      use.likely_id
    } else {
      @find_or_add(entry, use, proof_only(uses.paths[i]))
    }

    proof entry_has_one_path(@list, id, uses.paths[i])
    @list.note_use(id, use.at)
  }

  @list.uses += uses.items.size
  @list.moved_uses += uses.moved
}

fn Assets.find_or_add(edit self, entry: [u8], use: Use, path: ProofOnly<SplitPath>) -> AssetId {
  proved require entry == path.entry() and not path.rest.has('\n')
  claim @list.has_id(result)
    and path.is_at(@list.records, result)
    and @list.folders == old @list.folders
  claim @list.items == old @list.items
    or @list.items == old @list.items + [Item { id: result, path }]

  new_id = @list.records.size + first_use_size
  if @slots.find_or_add(use.hash, new_id, id => @list.has_at(id, entry)) is some(id) { return id }

  @list.push(entry, use.at, path)
  if @list.count == @slots.room() { @grow() }
  new_id
}

fn Assets.grow(edit self) {
  claim @list == old @list

  @slots = Slots.with_room_for(@list.count + 1)
  var cursor: Size = 0
  while @list.next_id(edit cursor) is some(id) {
    entry = @list.entry(id)
    _ = @slots.find_or_add(hash_of(entry.folder, entry.rest, @hasher), id, _ => false)
  }
}

// Hands over the paths, and starts again with none.
pub fn Assets.take_list(edit self) -> AssetList {
  claim result == old @list

  take replace(edit self, Assets(@hasher, @list.folders)).list
}

// A record has the offset of a path's first use, in eight bytes, and then the path's entry.
const first_use_size = 8

// The offset of an asset's entry among the records.
pub type AssetId = Size

data Entry { folder: Size, rest: [u8], end: Size }

pub type AssetList {
  folders: List<List<u8>> = [],
  records: List<u8> = [],
  pub readonly count: Size = 0,
  pub readonly uses: Size = 0,
  pub readonly moved_uses: Size = 0,
  pub readonly items: ProofOnly<List<Item>> = proof_only([]),
}
  claim are_packed(@records, @items)

pub spec data Item { id: AssetId, path: SplitPath }

pub spec fn AssetList.has_id(self, id: Int) -> Bool {
  any item in @items { item.id == id }
}

spec fn AssetList.has(self, path: SplitPath) -> Bool {
  any item in @items { item.path == path }
}

// It has the earlier list's assets under the same ids, and the added paths, and nothing else.
spec fn AssetList.has_gained(self, earlier: AssetList, added: [SplitPath]) -> Bool {
  @folders == earlier.folders
    and earlier.items.is_prefix_of(@items)
    and (every path in added { @has(path) })
    and every i in earlier.items.size..@items.size { added.has(@items[i].path) }
}

pub spec fn AssetList.path_of(self, item: Item) -> [u8] { item.path.joined(@folders) }

pub fn AssetList.new() -> AssetList { AssetList {} }

// A number that no other asset has, and that's below `number_limit`.
pub inline fn number_of(id: AssetId) -> Size { id / first_use_size }

pub proof fn no_number_is_shared(list: AssetList, a: Item, b: Item) {
  require list.items.has(a), list.items.has(b), number_of(a.id) == number_of(b.id)
  claim a == b
}

pub fn AssetList.number_limit(self) -> Size { number_of(@records.size) + 1 }

pub inline fn AssetList.prefetch(self, id: AssetId) {
  @records.prefetch(id - first_use_size)
  @records.prefetch(id + 40)
}

pub fn AssetList.first_use(self, id: AssetId) -> Size {
  Int(@records.load_le64(id - first_use_size))
}

inline fn AssetList.push(edit self, entry: [u8], used_at: Size, path: ProofOnly<SplitPath>) {
  proved require entry == path.entry() and not path.rest.has('\n')
  claim @items == old @items + [Item { id: old @records.size + first_use_size, path }]
    and @folders == old @folders

  @items = proof_only(@items + [Item { id: @records.size + first_use_size, path }])
  @records.put_le64(u64(used_at))
  @records.extend(entry)
  @count += 1
}

inline fn AssetList.note_use(edit self, id: AssetId, at: Size) {
  proved require @has_id(id)
  claim @items == old @items and @folders == old @folders

  if at < @first_use(id) { @records.store_le64(id - first_use_size, u64(at)) }
}

inline fn AssetList.has_at(self, id: AssetId, entry: [u8]) -> Bool {
  @records[id..].starts_with(entry)
}

inline fn AssetList.entry(self, id: AssetId) -> Entry {
  claim every item in @items {
    if item.id == id {
      result.folder == item.path.folder
        and result.rest == item.path.rest
        and result.end == item.end()
    }
  }

  proof if @items.first_where(item => item.id == id) is some(first) {
    entry_reads_back(first.path, @records, id)
  }

  var at: Int = id
  folder = leb128.read(@records, edit at) else panic("an entry starts with a number")
  rest = @records[at..].cut('\n').0
  Entry { folder: Int(folder), rest, end: at + rest.size + 1 }
}

// An asset's path and its location, in lists that can be used again for the next.
pub data Asset { path: List<u8> = [], location: Location = Location() }

pub simd fn AssetList.read(self, id: AssetId, edit asset: Asset) {
  claim every item in @items {
    if item.id == id { asset.path == @path_of(item) }
  }

  claim asset.location.is_of(asset.path)

  entry = @entry(id)
  asset.path.clear()
  asset.path.extend(@folders[entry.folder])
  asset.path.extend(entry.rest)
  if not asset.location.read(asset.path) { panic("a path has a root, before a move and after it") }
}

pub spec fn AssetList.is_between_records(self, cursor: Int) -> Bool {
  cursor == 0 or any item in @items { cursor == item.end() }
}

// Returns the asset whose record is at `cursor`, which starts at 0, and moves on to the next.
pub inline fn AssetList.next_id(self, edit cursor: Size) -> AssetId? {
  spec is_sound = @is_between_records(old cursor)
  claim if is_sound {
    @is_between_records(cursor) and if result is some(id) { @has_id(id) }
  }

  // No asset is passed over.
  claim every item in @items {
    if is_sound and item.id > old cursor {
      result == item.id or (result is not none and item.id > cursor)
    }
  }

  if cursor == @records.size { return none }
  id = cursor + first_use_size
  prove if is_sound { @has_id(id) }

  cursor = @entry(id).end
  id
}

pub fn AssetList.each_id(self, visit: fn(AssetId)) {
  var cursor: Size = 0
  while @next_id(edit cursor) is some(id) { visit(id) }
}
