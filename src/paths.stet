// The paths that a scene holds. They belong to other machines, so they're only ever bytes here.
import masks
import ./rows { row_size }

// The most bytes that it takes to recognize a root.
pub const max_root_size = 3

pub table Root | size: Size {
  posix        | 1  // /
  share        | 2  // \\ or //
  drive        | 3  // P:\ or P:/
}

pub fn is_slash(byte: u8) -> Bool { (byte == '/') | (byte == '\\') }

pub fn root_of(string: [u8]) -> Root? {
  match string {
    [first, second, ..] if is_slash(first) and is_slash(second) => :share
    ['/', ..] => :posix
    [letter, ':', slash, ..] if letter.is_letter() and is_slash(slash) => :drive
    else => none
  }
}

pub inline fn has_control_character(string: [u8]) -> Bool {
  rows.any(string, byte => (byte < ' ') | (byte == 0x7f))
}

// Whether a string in a scene is a path.
pub inline fn is_path(string: [u8]) -> Bool {
  root_of(string) is not none
    and not has_control_character(string)
    and not string.all(byte => is_slash(byte))
}

pub const block_size = 64

// Where a path leads, with `.`, `..` and repeated slashes worked out. One Location can read many
// paths in turn, and only allocates when it meets a longer one.
pub type Location {
  pub readonly root: Root = :posix,
  size: Size = 0,
  normal_blocks: List<u8> = [],  // These two have room for whole blocks.
  key_blocks: List<u8> = [],
}

pub fn Location.new() -> Location { Location {} }

// Returns none if the path has no root.
pub simd fn Location.of(path: [u8]) -> Location? {
  var location = Location()
  if location.read(path) { location } else { none }
}

// The root and the names, each ending in `/`, so that one location is within another exactly when
// it starts with the other. A share's root is `\/`, which keeps shares from being within `/`.
pub fn Location.normal(self) -> [u8] { @normal_blocks[..@size] }

// Two locations are the same place if their keys are equal. A key lines up with `normal`.
pub fn Location.key(self) -> [u8] { @key_blocks[..@size] }

// A block of the key, with any bytes at all past the key's end.
pub inline fn Location.key_block(self, at: Size) -> [u8] { @key_blocks[at..at + block_size] }

// Becomes the path's location, or returns false if the path has no root.
pub inline fn Location.read(edit self, path: [u8]) -> Bool {
  @root = root_of(path) else return false
  room = path.size + 1 + block_size
  if @normal_blocks.size < room {
    @normal_blocks.grow_to(room, 0)
    @key_blocks.grow_to(room, 0)
  }

  // Drives and shares are Windows', which ignores case.
  to_lower: u8 = if @root is :posix { 0 } else { 'a' - 'A' }
  var may_be_special = path[path.size - 1] == '.'
  if path.size > row_size + 1 {
    // The first byte is left out, since a share starts with two slashes.
    rows.each_row(path.size - 1, at => {
      may_be_special |= special_name_ends(path[at..at + row_size + 1]) >> Int(at == 0) != 0
    })

    rows.each_row(path.size, at => @convert_row(path[at..at + row_size], at, to_lower))
  } else {
    var padded = [u8(0); 2 * row_size]
    padded[..path.size].copy_from(path)
    may_be_special |= special_name_ends(padded[1..row_size + 2]) != 0
    @convert_row(padded[..row_size], 0, to_lower)
    @convert_row(padded[1..row_size + 1], 1, to_lower)
  }

  (@normal_blocks[path.size], @key_blocks[path.size]) = ('/', '/')
  @size = path.size + Int(not is_slash(path[path.size - 1]))
  if may_be_special {
    _ = drop_special_names(edit @normal_blocks[..@size], @root)
    @size = drop_special_names(edit @key_blocks[..@size], @root)
  }

  if @root is :share { (@normal_blocks[0], @key_blocks[0]) = ('\\', '\\') }
  true
}

// The mask of the slashes and dots that a slash follows. Every empty name, `.` and `..` has one.
inline fn special_name_ends(bytes: [u8]) -> u32 {
  require bytes.size == row_size + 1

  masks.bitmask_x32(k => is_slash(bytes[k + 1]) & (is_slash(bytes[k]) | (bytes[k] == '.')))
}

// Stores a row of a path with `/` for every slash, and the same row of its key.
inline fn Location.convert_row(edit self, row: [u8], at: Size, to_lower: u8) {
  require row.size == row_size

  edit normal = @normal_blocks[at..at + row_size]
  edit key = @key_blocks[at..at + row_size]
  var bytes = [u8(0); row_size]
  for k in 0..row_size {
    bytes[k] = if row[k] == '\\' { '/' } else { row[k] }
  }

  for k in 0..row_size { normal[k] = bytes[k] }
  for k in 0..row_size {
    key[k] = bytes[k] | (if bytes[k] -% 'A' < 26 { to_lower } else { 0 })
  }
}

// The mask of a block's first `count` bytes, or of all of them if it has no more.
pub inline fn first_bits(count: Int) -> u64 {
  require count > 0

  ~u64(0) >> (block_size - min(count, block_size))
}

// Works out `.`, `..` and empty names in place, and returns the new size. Each name ends in a `/`.
fn drop_special_names(edit path: [u8], root: Root) -> Size {
  var size = root.size, at = root.size
  while path[at..].find('/') is some(name_size) {
    match path[at..at + name_size] {
      "" | "." => {}
      ".." => if size > root.size {
        size = 1 + (path[..size - 1].find_last('/') else panic("a root ends in a slash"))
      }
      else => {
        path.copy_items(at, size, name_size + 1)
        size += name_size + 1
      }
    }

    at += name_size + 1
  }

  size
}
