// The paths that a scene holds. They belong to other machines, so they're only ever bytes here.

// The most bytes that it takes to recognize a root.
pub const max_root_size = 3

pub table Root | size: Size {
  posix        | 1  // /
  share        | 2  // \\ or //
  drive        | 3  // P:\ or P:/
}

pub fn is_slash(byte: u8) -> Bool { (byte == '/') | (byte == '\\') }

pub fn root_of(string: [u8]) -> Root? {
  match string {
    [first, second, ..] if is_slash(first) and is_slash(second) => :share
    ['/', ..] => :posix
    [letter, ':', slash, ..] if letter.is_letter() and is_slash(slash) => :drive
    else => none
  }
}

const control_characters = ascii_set_where(c => c < ' ' or c == 0x7f)

// Whether a string in a scene is a path.
pub fn is_path(string: [u8]) -> Bool {
  root_of(string) is not none
    and string.find_in(control_characters) is none
    and not string.all(byte => is_slash(byte))
}
