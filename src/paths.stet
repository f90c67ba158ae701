// The paths that a scene holds. They belong to other machines, so they're only ever bytes here.
import masks

// The most bytes that it takes to recognize a root.
pub const max_root_size = 3

pub table Root | size: Size {
  posix        | 1  // /
  share        | 2  // \\ or //
  drive        | 3  // P:\ or P:/
}

pub fn is_slash(byte: u8) -> Bool { (byte == '/') | (byte == '\\') }

pub fn root_of(string: [u8]) -> Root? {
  match string {
    [first, second, ..] if is_slash(first) and is_slash(second) => :share
    ['/', ..] => :posix
    [letter, ':', slash, ..] if letter.is_letter() and is_slash(slash) => :drive
    else => none
  }
}

const control_characters = ascii_set_where(c => c < ' ' or c == 0x7f)

pub fn has_control_character(string: [u8]) -> Bool {
  string.find_in(control_characters) is not none
}

// Whether a string in a scene is a path.
pub fn is_path(string: [u8]) -> Bool {
  root_of(string) is not none
    and not has_control_character(string)
    and not string.all(byte => is_slash(byte))
}

// Where a path leads, with `.`, `..` and repeated slashes worked out.
pub type Location {
  pub readonly root: Root,

  // The root and the names, each ending in `/`, so that one location is within another exactly when
  // it starts with the other. A share's root is `\/`, which keeps shares from being within `/`.
  pub readonly normal: List<u8>,
}

// Returns none if the path has no root.
pub fn Location.of(path: [u8]) -> Location? {
  root = try root_of(path)
  var normal = List<u8>()
  normal.reserve(path.size + 1)
  match root {
    :posix => normal.extend("/")
    :share => normal.extend(`\/`)
    :drive => normal.extend([path[0], ':', '/'])
  }

  add_names(path[root.size..], root, edit normal)
  Location { root, normal }
}

// Splits the names at the slashes that a mask finds, 64 bytes at a time.
simd fn add_names(names: [u8], root: Root, edit normal: List<u8>) {
  var name_start: Size = 0
  for at in 0..names.size by 64 {
    size = min(64, names.size - at)
    var block = [u8(0); 64]
    block[..size].copy_from(names[at..at + size])

    var slashes = masks.bitmask_x64(k => is_slash(block[k]))
    while slashes != 0 {
      slash = at + masks.first_set_bit(slashes)
      add_name(names[name_start..slash], root, edit normal)
      name_start = slash + 1
      slashes = masks.clear_first_set_bit(slashes)
    }
  }

  add_name(names[name_start..], root, edit normal)
}

inline fn add_name(name: [u8], root: Root, edit normal: List<u8>) {
  match name {
    "" | "." => {}
    ".." => if normal.size > root.size {
      slash = normal[..normal.size - 1].find_last('/') else panic("a root ends in a slash")
      normal.truncate(slash + 1)
    }
    else => {
      normal.extend(name)
      normal.push('/')
    }
  }
}

// Drives and shares are Windows', which ignores case.
pub fn Location.ignores_case(self) -> Bool { @root is not :posix }

// Two locations are the same place if their keys are equal. A key lines up with `normal`.
pub fn Location.key(self) -> List<u8> {
  if @ignores_case() { @normal.lower_ascii() } else { @normal }
}

// Writes the path of `names`, which are the end of another location's `normal`, within this one.
pub fn Location.spell(self, names: [u8], slash: u8, ends_with_slash: Bool) -> List<u8> {
  var path = concat([@normal, names])
  if not ends_with_slash and path.size > @root.size { path.truncate(path.size - 1) }
  for edit byte in path {
    byte = if is_slash(byte) { slash } else { byte }
  }

  path
}
