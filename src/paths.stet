// The paths that a scene holds. They belong to other machines, so they're only ever bytes here.
part proofs/paths

import masks
import ./model/places { enter, follow, joined, lowercase }
import ./rows { row_size }

// The most bytes that it takes to recognize a root.
pub const max_root_size = 3

// No `..` goes above a root's fixed names, which for a share are the server's and its own.
pub table Root | size: Size | fixed_names: Size {
  posix        | 1          | 0  // /
  share        | 2          | 2  // \\ or //
  drive        | 3          | 0  // P:\ or P:/
}

pub fn is_slash(byte: u8) -> Bool { (byte == '/') | (byte == '\\') }

pub fn root_of(string: [u8]) -> Root? {
  claim (result?.size else 0) == places.root_size(string)

  match string {
    [first, second, ..] if is_slash(first) and is_slash(second) => :share
    ['/', ..] => :posix
    [letter, ':', slash, ..] if letter.is_letter() and is_slash(slash) => :drive
    else => none
  }
}

// A path's root, and how many more bytes that takes for a Windows long-path prefix.
data Start { root: Root, prefix_size: Size = 0 }

inline fn start_of(path: [u8]) -> Start? {
  spec short = places.short_form(path)
  claim (result is none) == (places.root_size(path) == 0)
  claim if result is some(start) {
    start.root.size == places.root_size(short) and start.prefix_size == path.size - short.size
  }

  root = try root_of(path)
  if root is :share and path is [_, _, '?', slash, ..] and is_slash(slash) {
    if root_of(path[4..]) is some(:drive) { return Start { root: :drive, prefix_size: 4 } }
    if path[4..] is ['U' | 'u', 'N' | 'n', 'C' | 'c', next, ..] and is_slash(next) {
      return Start { root: :share, prefix_size: 6 }  // `\\?\UNC\` stands for `\\`.
    }
  }

  Start { root }
}

pub inline fn has_control_character(string: [u8]) -> Bool {
  claim result != places.is_printable(string)

  rows.any(string, byte => (byte < ' ') | (byte == 0x7f))
}

// Whether a string in a scene is a path.
pub inline fn is_path(string: [u8]) -> Bool {
  claim result == places.is_path(string)

  root_of(string) is not none
    and not has_control_character(string)
    and not string.all(byte => is_slash(byte))
}

pub const block_size = 64

// What separates the names of a path. The two only differ under `/`.
pub type Separators =
  | native        // As on the path's own machine. This is how a path is looked up.
  | either_slash  // This is how a mapping matches.

spec fn Separators.applied_to(self, path: [u8]) -> [u8] {
  if self is :native { path } else { places.forward(path) }
}

// Where a path leads, with any long-path prefix, `.`, `..` and repeated slashes worked out. One
// Location can read many paths in turn, and only allocates when it meets a longer one.
pub type Location {
  pub readonly root: Root = :posix,
  pub readonly root_end: Size = 0,  // In the path as it was written, with any prefix.
  size: Size = 0,
  normal_blocks: List<u8> = [],  // These two have room for whole blocks.
  key_blocks: List<u8> = [],
}
  claim @size <= @normal_blocks.size and @key_blocks.size == @normal_blocks.size

pub fn Location.new() -> Location { Location {} }

// Returns none if the path has no root.
pub simd fn Location.of(path: [u8], separators: Separators = :native) -> Location? {
  claim (result is none) == (places.root_size(path) == 0)
  claim if result is some(location) { location.is_of(separators.applied_to(path)) }

  var location = Location()
  if location.read(path, separators) { location } else { none }
}

// A file's name by itself, with no root. Its key ignores case.
pub fn Location.of_name(name: [u8]) -> Location {
  normal_blocks = concat([name, "/", [u8(0); block_size]])
  Location { size: name.size + 1, key_blocks: normal_blocks.lower_ascii(), normal_blocks }
}

// The root and the names, each ending in `/`, so that one location is within another exactly when
// it starts with the other. A share's root is `\/`, which keeps shares from being within `/`.
pub fn Location.normal(self) -> [u8] { @normal_blocks[..@size] }

// Two locations are the same place if their keys are equal. A key lines up with `normal`.
pub fn Location.key(self) -> [u8] { @key_blocks[..@size] }

// The names before the last, each ending in `/`.
pub fn Location.folder_names(self) -> [u8] {
  names = @normal()[@root.size..]
  names[..names.size - if @last_name() is some(name) { name.size + 1 } else { 0 }]
}

// Returns none for just a root.
pub fn Location.last_name(self) -> [u8]? {
  if @size == @root.size { none } else { @normal()[..@size - 1].cut_last('/').1 }
}

// A block of the key, with any bytes at all past the key's end.
pub inline fn Location.key_block(self, at: Size) -> [u8] { @key_blocks[at..at + block_size] }

pub spec fn Location.is_of(self, path: [u8]) -> Bool {
  @root.size == places.root_size(places.short_form(path))
    and @root_end == places.root_end(path)
    and @normal() == places.normal_form(path)
    and @key() == places.key_of(path)
}

// Becomes the path's location, or returns false if the path has no root.
pub inline fn Location.read(edit self, path: [u8], separators: Separators = :native) -> Bool {
  spec meant = separators.applied_to(path)
  claim result == (places.root_size(path) > 0)
  claim if result { @is_of(meant) }

  start = start_of(path) else return false
  (@root, @root_end) = (start.root, start.prefix_size + start.root.size)

  // A long share keeps the C of UNC for its first slash, but a share's first byte is set below.
  rest = path[start.prefix_size..]
  spec short = places.short_form(meant)
  @convert(rest, backslash_as: if @root is :posix and separators is :native { '\\' } else { '/' })
  spec steps = places.steps_of(short)
  spec root = places.forward(rest)[..@root.size]
  spec fixed = places.fixed_names(short)
  prove @normal() == root + steps
  spec normal = root + joined(follow([], steps, fixed))
  if may_have_special_name(rest) {
    proof case_can_go_first(steps, fixed)
    prove @normal()[@root.size..] == steps and @key()[@root.size..] == cased(steps, @root)
    _ = drop_special_names(edit @normal_blocks[..@size], @root)
    @size = drop_special_names(edit @key_blocks[..@size], @root)
    prove @normal() == normal and @key() == cased(normal, @root)
  } else {
    proof ordinary_path_stays(short)
  }

  prove @normal() == normal and @key() == cased(normal, @root)
  if @root is :share { (@normal_blocks[0], @key_blocks[0]) = ('\\', '\\') }
  prove @normal() == places.normal_form(meant) by { unfold places.normal_form(meant) }
  true
}

spec fn cased(bytes: [u8], root: Root) -> [u8] {
  if root is :posix { bytes } else { lowercase(bytes) }
}

// Stores a path with a `/` after every name, and its key.
inline fn Location.convert(edit self, path: [u8], backslash_as: u8) {
  spec separated = path.map(byte => if byte == '\\' { backslash_as } else { byte })
  proved require path.size > 0
  claim @root == old @root and @root_end == old @root_end
  claim @normal() == if separated.last() == '/' { separated } else { separated + ['/'] }
  claim @key() == cased(@normal(), @root)

  room = path.size + 1 + block_size
  if @normal_blocks.size < room {
    @normal_blocks.grow_to(room, 0)
    @key_blocks.grow_to(room, 0)
  }

  // Drives and shares are Windows', which ignores case.
  to_lower: u8 = if @root is :posix { 0 } else { 'a' - 'A' }
  if path.size >= row_size {
    spec var done = 0
    rows.each_row(path.size, at => {
      invariant every i in 0..done { @has_converted(i, path[i], backslash_as, to_lower) }

      spec done = at + row_size
      @convert_row(path[at..at + row_size], at, backslash_as, to_lower)
    })
  } else {
    var padded = [u8(0); row_size]
    padded[..path.size].copy_from(path)
    @convert_row(padded, 0, backslash_as, to_lower)
  }

  (@normal_blocks[path.size], @key_blocks[path.size]) = ('/', '/')
  @size = path.size + Int(@normal_blocks[path.size - 1] != '/')
}

spec fn Location.has_converted(self, at: Int, byte: u8, backslash_as: u8, to_lower: u8) -> Bool {
  normal = if byte == '\\' { backslash_as } else { byte }
  0 <= at < @normal_blocks.size
    and at < @key_blocks.size
    and @normal_blocks[at] == normal
    and @key_blocks[at] == if 'A' <= normal <= 'Z' { normal + to_lower } else { normal }
}

inline fn may_have_special_name(path: [u8]) -> Bool {
  require path.size > 0
  claim result or path[path.size - 1] != '.'
  claim result or every at in 1..path.size { not may_end_special_name(path, at) }

  var may_be_special = path[path.size - 1] == '.'
  if path.size > row_size + 1 {
    // The first byte is left out, since a share starts with two slashes.
    rows.each_row(path.size - 1, at => {
      may_be_special |= has_special_name_end(path[at..at + row_size + 1], skips_first: at == 0)
    })
  } else {
    var padded = [u8(0); row_size + 1]
    padded[..path.size].copy_from(path)
    may_be_special |= has_special_name_end(padded, skips_first: true)
  }

  may_be_special
}

// Whether a slash follows a slash or a dot, as it does in every empty name, `.` and `..`.
inline fn has_special_name_end(bytes: [u8], skips_first: Bool) -> Bool {
  require bytes.size == row_size + 1
  claim result or every k in Int(skips_first)..row_size {
    not (places.is_slash(bytes[k + 1]) and (places.is_slash(bytes[k]) or bytes[k] == '.'))
  }

  ends = masks.bitmask_x32(k => is_slash(bytes[k + 1]) & (is_slash(bytes[k]) | (bytes[k] == '.')))
  ends >> Int(skips_first) != 0
}

// Stores a row of a path with its backslashes replaced, and the same row of its key.
inline fn Location.convert_row(edit self, row: [u8], at: Size, backslash_as: u8, to_lower: u8) {
  require row.size == row_size
  proved require to_lower == 0 or to_lower == 32
  claim @root == old @root and @root_end == old @root_end
  claim @normal_blocks.size == old @normal_blocks.size
  claim every i in at..at + row_size { @has_converted(i, row[i - at], backslash_as, to_lower) }
  claim every i in 0..at {
    @normal_blocks[i] == (old @normal_blocks)[i] and @key_blocks[i] == (old @key_blocks)[i]
  }

  edit normal = @normal_blocks[at..at + row_size]
  edit key = @key_blocks[at..at + row_size]
  var bytes = [u8(0); row_size]
  for k in 0..row_size {
    bytes[k] = if row[k] == '\\' { backslash_as } else { row[k] }
  }

  for k in 0..row_size { normal[k] = bytes[k] }
  for k in 0..row_size {
    key[k] = bytes[k] | (if bytes[k] -% 'A' < 26 { to_lower } else { 0 })
  }
}

// The mask of a block's first `count` bytes, or of all of them if it has no more.
pub inline fn first_bits(count: Int) -> u64 {
  require count > 0
  claim every k in 0..64 { has_bit(result, k) == (k < count) }

  ~u64(0) >> (block_size - min(count, block_size))
}

// Works out `.`, `..` and empty names in place, and returns the new size. Each name ends in a `/`.
fn drop_special_names(edit path: [u8], root: Root) -> Size {
  spec fixed = root.fixed_names
  proved require root.size <= path.size and path[root.size - 1] == '/'
  claim result <= path.size
  claim path[..result]
    == (old path)[..root.size] + joined(follow([], (old path)[root.size..], fixed))

  var size = root.size, at = root.size, depth = 0
  spec var names: [[u8]] = []
  while path[at..].find('/') is some(name_size) {
    invariant root.size <= size <= at <= path.size and path[at..] == (old path)[at..]
    invariant path[..size] == (old path)[..root.size] + joined(names)
    invariant depth == names.size and every name in names { not name.has('/') }
    invariant follow(names, (old path)[at..], fixed) == follow([], (old path)[root.size..], fixed)

    spec names = enter(names, path[at..at + name_size], fixed)
    prove follow(names, (old path)[at + name_size + 1..], fixed)
      == follow([], (old path)[root.size..], fixed)
    match path[at..at + name_size] {
      "" | "." => {}
      ".." => if depth > root.fixed_names {
        depth -= 1
        size = 1 + (path[..size - 1].find_last('/') else panic("a root ends in a slash"))
      }
      else => {
        path.copy_items(at, size, name_size + 1)
        size += name_size + 1
        depth += 1
      }
    }

    at += name_size + 1
  }

  size
}
