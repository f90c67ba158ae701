// What a path is, and where it leads, in the plainest terms. Only claims use the files in model/.
part proofs/places

pub spec fn is_slash(byte: u8) -> Bool { byte == '/' or byte == '\\' }

// This is 0 if the string has no root.
pub spec fn root_size(string: [u8]) -> Int {
  if string.size >= 2 and is_slash(string[0]) and is_slash(string[1]) { return 2 }
  if string.size >= 1 and string[0] == '/' { return 1 }
  is_drive = string.size >= 3
    and string[0] is 'a'..='z' | 'A'..='Z'
    and string[1] == ':'
    and is_slash(string[2])
  if is_drive { 3 } else { 0 }
}

pub spec fn is_printable(string: [u8]) -> Bool {
  every byte in string { byte >= 32 and byte != 127 }
}

pub spec fn is_path(string: [u8]) -> Bool {
  opaque
  root_size(string) > 0 and is_printable(string) and any byte in string { not is_slash(byte) }
}

pub spec fn with_slashes(path: [u8], slash: u8) -> [u8] {
  path.map(byte => if is_slash(byte) { slash } else { byte })
}

pub spec fn lowercase(bytes: [u8]) -> [u8] {
  bytes.map(byte => if 'A' <= byte <= 'Z' { u8(byte + 32) } else { byte })
}

// How many of a path's first names no `..` can undo. A share's are its server's and its own.
pub spec fn fixed_names(path: [u8]) -> Size {
  if root_size(path) == 2 { 2 } else { 0 }
}

// The names that lead to a place, after one more step from there.
pub spec fn enter(names: [[u8]], name: [u8], fixed: Size) -> [[u8]] {
  if name == [] or name == ['.'] { return names }
  if name != ['.', '.'] { return names + [name] }
  if names.size > fixed { names[..names.size - 1] } else { names }
}

// The same, after each of these steps in turn. Each ends in a `/`.
pub spec fn follow(names: [[u8]], steps: [u8], fixed: Size) -> [[u8]] {
  decreases steps.size

  slash = steps.find('/') else return names
  follow(enter(names, steps[..slash], fixed), steps[slash + 1..], fixed)
}

pub spec fn joined(names: [[u8]]) -> [u8] {
  claim if names.size > 0 { result.size > 0 and result[result.size - 1] == '/' }

  if names.size == 0 {
    []
  } else {
    joined(names[..names.size - 1]) + names[names.size - 1] + ['/']
  }
}

// The path with a `/` wherever it has either slash.
pub spec fn forward(path: [u8]) -> [u8] { with_slashes(path, '/') }

// The path without any long-path prefix, which is `\\?\` before a drive or `\\?\UNC\` for `\\`.
pub spec fn short_form(path: [u8]) -> [u8] {
  if path.size < 7 or root_size(path) != 2 or path[2] != '?' or not is_slash(path[3]) {
    return path
  }

  if root_size(path[4..]) == 3 { return path[4..] }
  is_share = path.size >= 8
    and path[4] is 'U' | 'u'
    and path[5] is 'N' | 'n'
    and path[6] is 'C' | 'c'
    and is_slash(path[7])
  if is_share { ['/'] + path[7..] } else { path }
}

// Where a path's root ends, with any long-path prefix.
pub spec fn root_end(path: [u8]) -> Int {
  path.size - short_form(path).size + root_size(short_form(path))
}

// What follows a path's root, with a `/` after each name. Under `/`, a backslash is part of a name.
pub spec fn steps_of(path: [u8]) -> [u8] {
  separated = if root_size(path) == 1 { path } else { forward(path) }
  steps = separated[root_size(path)..]
  if separated.last() == '/' { steps } else { steps + ['/'] }
}

pub spec fn normal_root(path: [u8]) -> [u8] {
  match root_size(path) {
    3 => [path[0], ':', '/']
    2 => ['\\', '/']
    else => ['/']
  }
}

// Each name that's left in the normal form is spelled just as the path has it.
pub spec fn normal_form(path: [u8]) -> [u8] {
  opaque

  claim result.size > 0 and result[result.size - 1] == '/'
  claim result.size >= root_size(short_form(path))

  short = short_form(path)
  normal_root(short) + joined(follow([], steps_of(short), fixed_names(short)))
}

pub spec fn key_of(path: [u8]) -> [u8] {
  claim result.size == normal_form(path).size and result[result.size - 1] == '/'

  if root_size(path) == 1 { normal_form(path) } else { lowercase(normal_form(path)) }
}
