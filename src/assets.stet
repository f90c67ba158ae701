// The different paths of the moved scene, packed into one list of bytes.
import ./hashing { Hasher }
import ./paths { Location }
import ./slots { Slots }

// Uses of paths that are yet to be added. They're added many at a time, so that the table's memory
// can be fetched ahead.
pub type Uses {
  hasher: Hasher,
  lines: List<u8> = [],  // Each path, and a newline, which no path holds.
  items: List<Use> = [],
  moved: Size = 0,
}

data Use { line_end: Size, hash: u64, at: Size }

pub fn Uses.new(hasher: Hasher) -> Uses { Uses { hasher } }

// `at` is the use's offset in the scene.
pub inline fn Uses.add(edit self, path: [u8], at: Size, is_moved: Bool) {
  @lines.extend(path)
  @lines.push('\n')
  @items.push(Use { line_end: @lines.size, hash: @hasher.hash(path), at })
  @moved += Int(is_moved)
}

pub fn Uses.count(self) -> Size { @items.size }

// Collects the paths, and keeps each only once.
pub type Assets {
  hasher: Hasher,
  list: AssetList = AssetList {},
  slots: Slots = Slots.with_room_for(1),
}

pub fn Assets.new(hasher: Hasher) -> Assets { Assets { hasher } }

// Takes the uses, and leaves their lists empty for more.
pub fn Assets.add(edit self, edit uses: Uses) {
  var line_start = 0
  for i, use in uses.items {
    if uses.items.get(i + 16) is some(later) { @slots.prefetch(later.hash) }
    if uses.items.get(i + 8) is some(later) and @slots.first(later.hash) is some(id) {
      @list.prefetch(id)
    }

    @add_line(uses.lines[line_start..use.line_end], use)
    line_start = use.line_end
  }

  @list.uses += uses.items.size
  @list.moved_uses += replace(edit uses.moved, 0)
  uses.lines.clear()
  uses.items.clear()
}

inline fn Assets.add_line(edit self, line: [u8], use: Use) {
  edit list = @list
  new_id = list.records.size + first_use_size
  if @slots.find_or_add(use.hash, new_id, id => list.records[id..].starts_with(line)) is some(id) {
    if use.at < list.first_use(id) { list.records.store_le64(id - first_use_size, u64(use.at)) }
    return
  }

  list.records.put_le64(u64(use.at))
  list.records.extend(line)
  list.count += 1
  if list.count == @slots.room() { @grow() }
}

fn Assets.grow(edit self) {
  @slots = Slots.with_room_for(@list.count + 1)
  @list.each_id(id => {
    _ = @slots.find_or_add(@hasher.hash(@list.path(id)), id, _ => false)
  })
}

// Hands over the paths, and starts again with none.
pub fn Assets.take_list(edit self) -> AssetList { take replace(edit self, Assets(@hasher)).list }

// A record has the offset of a path's first use, in eight bytes, and then the path's line.
const first_use_size = 8

// The offset of an asset's line among the records.
pub type AssetId = Size

pub type AssetList {
  records: List<u8> = [],
  pub readonly count: Size = 0,
  pub readonly uses: Size = 0,
  pub readonly moved_uses: Size = 0,
}

pub fn AssetList.new() -> AssetList { AssetList {} }

// A number that no other asset has, and that's below `number_limit`.
pub inline fn number_of(id: AssetId) -> Size { id / first_use_size }

pub fn AssetList.number_limit(self) -> Size { number_of(@records.size) + 1 }

pub inline fn AssetList.prefetch(self, id: AssetId) {
  @records.prefetch(id - first_use_size)
  @records.prefetch(id + 56)
}

pub fn AssetList.first_use(self, id: AssetId) -> Size {
  Int(@records.load_le64(id - first_use_size))
}

pub fn AssetList.path(self, id: AssetId) -> [u8] { @records[id..].cut('\n').0 }

pub simd fn AssetList.locate(self, id: AssetId, edit location: Location) {
  if not location.read(@path(id)) { panic("a path has a root, before a move and after it") }
}

// Returns the asset whose record is at `cursor`, which starts at 0, and moves on to the next.
pub inline fn AssetList.next_id(self, edit cursor: Size) -> AssetId? {
  if cursor == @records.size { return none }
  id = cursor + first_use_size
  cursor = id + @path(id).size + 1
  id
}

pub fn AssetList.each_id(self, visit: fn(AssetId)) {
  var cursor: Size = 0
  while @next_id(edit cursor) is some(id) { visit(id) }
}
