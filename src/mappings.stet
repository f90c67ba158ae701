// The studio's folder mappings, and where they move a path.
import ./paths { Location, Root }

pub table Problem | message: Str {
  not_a_mapping   | "expected a mapping, as in `P:\\show => /mnt/show`"
  not_absolute    | "each side of a mapping has to be an absolute path"
  conflict        | "this folder is already mapped to somewhere else"
}

// `folder` is spelled as it starts a moved path, and ends with a slash.
data Target { folder: List<u8>, root: Root, slash: u8, number: Size }

// The start of a path, by its place in `Mappings.folders`.
pub data Folder { number: Size = 0, size: Size = 0 }

pub type Mappings {
  targets: Map<List<u8>, Target> = Map(),  // By the key of the folder that's mapped.
  longest_key: Size = 0,
}
  claim every folder, _ in @targets { folder.size <= @longest_key }

pub fn Mappings.new() -> Mappings { Mappings {} }

// Adds a line of a mappings file.
pub fn Mappings.add_line(edit self, line: [u8]) {
  if line.trim().is_empty() or line.trim().starts_with("#") { return }
  [from, to] = line.split_bytes("=>") else fail Problem.not_a_mapping
  source = read_folder(from.trim())
  key = source.key()
  target = read_target(to.trim(), number: @targets.size + 1)
  if @targets.get(key) is some(earlier) {
    if earlier.folder != target.folder { fail Problem.conflict }
    return
  }

  @longest_key = max(@longest_key, key.size)
  @targets.put(key, target)
}

fn read_folder(path: [u8]) -> Location {
  if paths.has_control_character(path) { fail Problem.not_absolute }
  Location.of(path) else fail Problem.not_absolute
}

fn read_target(path: [u8], number: Size) -> Target {
  location = read_folder(path)
  slash = path.first_where(byte => paths.is_slash(byte)) else panic("every root has a slash")
  folder = location.normal().map(byte => if paths.is_slash(byte) { slash } else { byte })
  Target { folder, root: location.root, slash, number }
}

// An empty folder, and then each that a moved path can start with.
pub fn Mappings.folders(self) -> List<List<u8>> {
  var folders: List<List<u8>> = [[]]
  for _, target in @targets { folders.push(target.folder) }
  folders
}

// Adds the path to `out` as the other workstation knows it, and returns a folder that it starts
// with. Returns none if no mapping matches. `location` is only scratch space.
pub inline fn Mappings.move(
  self,
  path: [u8],
  edit location: Location,
  edit out: List<u8>,
) -> Folder? {
  if not location.read(path) { return none }
  (matched, target) = try @longest_match(location.key())
  names = location.normal()[matched..]
  out.extend(target.folder)
  out.extend(names)
  if target.slash != '/' {
    for edit byte in out.last_items(names.size) {
      byte = if byte == '/' { target.slash } else { byte }
    }
  }

  is_root = names.is_empty() and target.folder.size == target.root.size
  if not is_root and not paths.is_slash(path[path.size - 1]) { _ = out.pop() }
  if names.is_empty() {
    Folder {}
  } else {
    Folder { number: target.number, size: target.folder.size }
  }
}

// Whether a key starts with a folder's, and a name ends where the folder does.
spec fn is_within(key: [u8], folder: [u8]) -> Bool {
  0 < folder.size <= key.size and key[..folder.size] == folder and key[folder.size - 1] == '/'
}

// Returns how much of a location's key the longest mapping matches, and where that leads.
inline fn Mappings.longest_match(self, key: [u8]) -> (Size, read Target)? {
  // A match is a mapped folder, and never ends in the middle of a name.
  claim if result is some((size, _)) {
    0 < size <= key.size and @targets.has(key[..size]) and key[size - 1] == '/'
  }

  // The target is that folder's own.
  claim if result is some((size, target)) { @targets.get(key[..size]) == target }

  // No mapping that matches is passed over, for a shorter one or for none.
  claim every folder, _ in @targets {
    if is_within(key, folder) { result is some((size, _)) and folder.size <= size }
  }

  var end = min(key.size, @longest_key)
  while key[..end].find_last('/') is some(slash) {
    invariant every folder, _ in @targets {
      if is_within(key, folder) { folder.size <= end }
    }

    if @targets.get(key[..slash + 1]) is some(target) { return (slash + 1, target) }
    end = slash
  }

  none
}
