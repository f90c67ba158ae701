// The different paths of the moved scene, packed into one list of bytes.
import ./hashing { Hasher }
import ./listing { Listing }
import ./paths { Location }

// Uses of paths that are yet to be added. They're added many at a time, so that the table's memory
// can be fetched ahead.
pub type Uses {
  hasher: Hasher,
  lines: List<u8> = [],  // Each path, and a newline, which no path holds.
  items: List<Use> = [],
  moved: Size = 0,
}

data Use { line_end: Size, hash: u64, at: Size }

pub fn Uses.new(hasher: Hasher) -> Uses { Uses { hasher } }

// `at` is the use's offset in the scene.
pub inline fn Uses.add(edit self, path: [u8], at: Size, is_moved: Bool) {
  @lines.extend(path)
  @lines.push('\n')
  @items.push(Use { line_end: @lines.size, hash: @hasher.hash(path), at })
  @moved += Int(is_moved)
}

pub fn Uses.count(self) -> Size { @items.size }

// A record has the offset of a path's first use, in eight bytes, and then the path's line.
const first_use_size = 8

// A slot is 0 if it's free. Otherwise it has the offset of a line in `records`, below some bits of
// that path's hash.
const offset_bits = 48
const offset_mask: u64 = (1 << offset_bits) - 1

pub type Assets {
  hasher: Hasher,
  records: List<u8> = [],
  slots: List<u64> = List.filled(64, 0),  // Their number is a power of two.
  count: Size = 0,
  pub readonly uses: Size = 0,
  pub readonly moved_uses: Size = 0,
}

pub fn Assets.new(hasher: Hasher) -> Assets { Assets { hasher } }

pub fn Assets.take_all(edit self) -> Assets { replace(edit self, Assets(@hasher)) }

// Takes the uses, and leaves their lists empty for more.
pub fn Assets.add(edit self, edit uses: Uses) {
  var line_start = 0
  for i, use in uses.items {
    if uses.items.get(i + 16) is some(later) { @slots.prefetch(@home(later.hash)) }
    if uses.items.get(i + 8) is some(later) {
      line_at = Int(@slots[@candidate(later.hash, @home(later.hash))] & offset_mask)
      @records.prefetch(line_at - first_use_size)
      @records.prefetch(line_at + 48)
    }

    @add_line(uses.lines[line_start..use.line_end], use)
    line_start = use.line_end
  }

  @uses += uses.items.size
  @moved_uses += replace(edit uses.moved, 0)
  uses.lines.clear()
  uses.items.clear()
}

inline fn Assets.home(self, hash: u64) -> Size { Int(hash & u64(@slots.size - 1)) }

// The first slot from `from` on that's free, or may be for this hash.
inline fn Assets.candidate(self, hash: u64, from: Size) -> Size {
  var index = from
  while @slots[index] != 0 and (@slots[index] ^ hash) > offset_mask { index = @after(index) }
  index
}

inline fn Assets.after(self, index: Size) -> Size { (index + 1) & (@slots.size - 1) }

inline fn Assets.add_line(edit self, line: [u8], use: Use) {
  var index = @candidate(use.hash, @home(use.hash))
  while @slots[index] != 0 {
    line_at = Int(@slots[index] & offset_mask)
    if @records[line_at..].starts_with(line) {
      if use.at < @first_use(line_at) { @records.store_le64(line_at - first_use_size, u64(use.at)) }
      return
    }

    index = @candidate(use.hash, @after(index))
  }

  @records.put_le64(u64(use.at))
  @slots[index] = (use.hash & ~offset_mask) | u64(@records.size)
  @records.extend(line)
  @count += 1
  if @count > @slots.size / 5 * 4 { @grow() }
}

fn Assets.grow(edit self) {
  var slots = List.filled(2 * @slots.size, u64(0))
  @slots = []
  @each_path((line_at, path) => {
    hash = @hasher.hash(path)
    var index = Int(hash & u64(slots.size - 1))
    while slots[index] != 0 { index = (index + 1) & (slots.size - 1) }
    slots[index] = (hash & ~offset_mask) | u64(line_at)
  })

  @slots = slots
}

fn Assets.first_use(self, line_at: Size) -> Size {
  Int(@records.load_le64(line_at - first_use_size))
}

fn Assets.path(self, line_at: Size) -> [u8] { @records[line_at..].cut('\n').0 }

fn Assets.each_path(self, visit: fn(Size, [u8])) {
  var line_at = first_use_size
  while line_at < @records.size {
    path = @path(line_at)
    visit(line_at, path)
    line_at += path.size + 1 + first_use_size
  }
}

// The paths of the moved scene that aren't in the listing. Each place is named once, as it was
// spelled first.
pub fn Assets.missing(self, listing: Listing) -> List<List<u8>> {
  var unlisted = List<Size>()
  @each_path((line_at, path) => if not listing.has(location_of(path)) { unlisted.push(line_at) })
  unlisted.sort_by_int(line_at => @first_use(line_at))

  var missing = List<List<u8>>(), reported = Set<List<u8>>()
  for line_at in unlisted {
    path = @path(line_at)
    if reported.add(location_of(path).key()) { missing.push(path) }
  }

  missing
}

fn location_of(path: [u8]) -> Location {
  Location.of(path) else panic("a path has a root, before a move and after it")
}
