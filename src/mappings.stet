// The studio's folder mappings, and where they move a path.
import ./lowering
import ./model/places { forward, root_size }
import ./model/sequences
import ./paths { Location }

pub table Problem | message: Str {
  not_a_mapping   | "expected a mapping, as in `P:\\show => /mnt/show`"
  not_absolute    | "each side of a mapping has to be an absolute path"
  conflict        | "this folder is already mapped to somewhere else"
}

// `folder` is spelled as it starts a moved path, and ends with a slash.
type Target { folder: List<u8>, root_end: Size, slash: u8, number: Size }
  claim 0 < @root_end <= @folder.size
    and @folder[@folder.size - 1] == @slash
    and places.is_slash(@slash)
  claim places.is_printable(@folder)

// The right side that a moved path starts with, by its place in `Mappings.folders`.
pub data TargetFolder { number: Size = 0, size: Size = 0 }

// How a moved path has its own names, after the mapping's right side.
pub type NameCase = as_written | lower

spec fn NameCase.applied_to(self, names: [u8]) -> [u8] {
  if self is :lower { sequences.lowered(names) } else { names }
}

pub type Mappings {
  targets: Map<List<u8>, Target> = Map(),  // By the key of the folder that's mapped.
  longest_key: Size = 0,
  name_case: NameCase,
}
  claim every folder, _ in @targets { folder.size <= @longest_key }
  claim every i, entry in @targets.entry_list() { entry.value.number == i + 1 }

pub fn Mappings.new(name_case: NameCase = :as_written) -> Mappings { Mappings { name_case } }

// A mapping takes either slash, whatever the root.
spec fn loose_form(path: [u8]) -> [u8] { places.normal_form(forward(path)) }
spec fn loose_key(path: [u8]) -> [u8] { places.key_of(forward(path)) }

// Adds a line of a mappings file.
pub fn Mappings.add_line(edit self, line: [u8]) {
  spec is_blank = line.trim().is_empty() or line.trim().starts_with("#")
  claim succeeds
    == (is_blank
      or (line.split_bytes("=>") is [from, to] and (old self).can_map(from.trim(), to.trim())))
  claim if is_blank or fails { identical(self, old self) }

  // The left side is mapped to the right, and every other folder is left as it was.
  claim if succeeds and not is_blank {
    line.split_bytes("=>") is [from, to]
      and @targets.get(loose_key(from.trim())) is some(target)
      and target.folder == spelled_folder(to.trim())
      and every other: List<u8> {
        other == loose_key(from.trim()) or @targets.get(other) == (old @targets).get(other)
      }
  }

  claim every folder, target in old @targets { @targets.get(folder) == target }
  claim @name_case == old @name_case

  if line.trim().is_empty() or line.trim().starts_with("#") { return }
  [from, to] = line.split_bytes("=>") else fail Problem.not_a_mapping
  source = read_folder(from.trim())
  key = source.key()
  target = read_target(to.trim(), number: @targets.size + 1)
  if @targets.get(key) is some(earlier) {
    if earlier.folder != target.folder { fail Problem.conflict }
    return
  }

  @longest_key = max(@longest_key, key.size)
  @targets.put(key, target)
}

spec fn Mappings.can_map(self, from: [u8], to: [u8]) -> Bool {
  is_folder(from)
    and is_folder(to)
    and if @targets.get(loose_key(from)) is some(earlier) { earlier.folder == spelled_folder(to) }
}

spec fn is_folder(path: [u8]) -> Bool { root_size(path) > 0 and places.is_printable(path) }

fn read_folder(path: [u8]) -> Location {
  if paths.has_control_character(path) { fail Problem.not_absolute }
  Location.of(path, :either_slash) else fail Problem.not_absolute
}

// A folder's root with any long-path prefix, and then the names of its normal form, all with the
// kind of slash that it uses first.
spec fn spelled_folder(path: [u8]) -> [u8] {
  folder = path[..places.root_end(path)] + loose_form(path)[root_size(places.short_form(path))..]
  places.with_slashes(folder, path.first_where(byte => places.is_slash(byte)) else '/')
}

fn read_target(path: [u8], number: Size) -> Target {
  claim succeeds == is_folder(path)
  claim if succeeds {
    result.folder == spelled_folder(path)
      and result.root_end == places.root_end(path)
      and result.number == number
  }

  location = read_folder(path)
  slash = path.first_where(byte => paths.is_slash(byte)) else panic("every root has a slash")
  spelled = concat([path[..location.root_end], location.normal()[location.root.size..]])
  folder = spelled.map(byte => if paths.is_slash(byte) { slash } else { byte })
  proof places.normal_form_is_printable(forward(path))
  Target { folder, root_end: location.root_end, slash, number }
}

// An empty folder, and then each that a moved path can start with.
pub fn Mappings.folders(self) -> List<List<u8>> {
  claim result == @folder_list()

  var folders: List<List<u8>> = [[]]
  for _, target in @targets { folders.push(target.folder) }
  folders
}

pub spec fn Mappings.folder_list(self) -> [[u8]] {
  [[]] + @targets.entry_list().map(entry => entry.value.folder)
}

// The size of the longest mapped folder that a key is within, up to `most`, or 0 if there's none.
spec fn Mappings.matched_size(self, key: [u8], most: Int) -> Int {
  require 0 <= most <= key.size
  claim 0 <= result <= most
  claim result == 0 or (key[result - 1] == '/' and @targets.has(key[..result]))
  claim every size in result + 1..=most { key[size - 1] != '/' or not @targets.has(key[..size]) }

  if most == 0 or (key[most - 1] == '/' and @targets.has(key[..most])) { return most }
  @matched_size(key, most - 1)
}

// Where a path moves: to the longest mapping's target, and on by the rest of its own names.
pub spec fn Mappings.destination(self, path: [u8]) -> [u8]? {
  opaque

  claim if result is some(moved) and places.is_printable(path) { places.is_printable(moved) }

  proof places.normal_form_is_printable(forward(path))

  key = loose_key(path)
  size = @matched_size(key, key.size)
  if root_size(path) == 0 or size == 0 { return none }
  target = try @targets.get(key[..size])
  names = @name_case.applied_to(loose_form(path)[size..])
  moved = target.folder + names.map(byte => if byte == '/' { target.slash } else { byte })
  keeps_slash = places.is_slash(path[path.size - 1]) or moved.size == target.root_end
  if keeps_slash { moved } else { moved[..moved.size - 1] }
}

// A move never changes a file's name, except to lower it if asked, unless a mapping names that very
// file. Either way, its frame patterns and variables stay, by the lemmas on `sequences.lowered`.
pub proof fn file_keeps_its_name(mappings: Mappings, folder: [u8], name: [u8]) {
  require root_size(folder) > 0 and places.is_slash(folder[folder.size - 1])
  require name != [] and name != ['.'] and name != ['.', '.']
  require every byte in name { not places.is_slash(byte) }
  require not mappings.targets.has(loose_key(folder + name))
  claim if mappings.destination(folder + name) is some(moved) {
    start = moved.size - name.size
    start > 0
      and places.is_slash(moved[start - 1])
      and moved[start..] == mappings.name_case.applied_to(name)
  }

  places.name_is_added(forward(folder), name)
  key = loose_key(folder + name)
  names = loose_form(folder + name)[mappings.matched_size(key, key.size)..]
  (first, end) = (names.size - name.size - 1, names.size - 1)
  prove first >= 0 and names[first..end] == name
  sequences.name_is_lowered_alone(names, first, end)
}

// `--lower-case` moves the same paths by the same mappings. It spells the right side alike, and
// changes nothing but case after that.
pub proof fn lowering_only_changes_case(usual: Mappings, lowering: Mappings, path: [u8]) {
  require identical(usual.targets, lowering.targets)
  require usual.name_case is :as_written and lowering.name_case is :lower
  claim (lowering.destination(path) is none) == (usual.destination(path) is none)
  claim if usual.destination(path) is some(moved) and lowering.destination(path) is some(lowered) {
    key = loose_key(path)
    usual.targets.get(key[..usual.matched_size(key, key.size)]) is some(target)
      and lowered.first_items(target.folder.size) == moved.first_items(target.folder.size)
      and places.lowercase(lowered) == places.lowercase(moved)
  }
}

pub proof fn long_form_moves_alike(mappings: Mappings, long: [u8], short: [u8]) {
  require places.is_long_form(long, short)
  claim mappings.destination(long) == mappings.destination(short)

  places.long_form_is_the_same_place(forward(long), forward(short))
}

// Adds the path to `out` as the other workstation knows it, and returns a folder that it starts
// with. Returns none if no mapping matches. `location` is only scratch space.
pub inline fn Mappings.move(
  self,
  path: [u8],
  edit location: Location,
  edit out: List<u8>,
) -> TargetFolder? {
  claim (result is none) == (@destination(path) is none)
  claim out == old out + (@destination(path) else [])
  claim if result is some(folder) {
    @folder_list().get(folder.number) is some(start)
      and start.size == folder.size
      and appears_at(out, start, old out.size)
  }

  if not location.read(path, :either_slash) { return none }
  (matched, target) = try @longest_match(location.key())
  prove matched == @matched_size(loose_key(path), loose_key(path).size)
  names = location.normal()[matched..]
  out.extend(target.folder)
  out.extend(names)
  if @name_case is :lower {
    lowering.lower_outside_variables(edit out.last_items(names.size))
  }

  if target.slash != '/' {
    for edit byte in out.last_items(names.size) {
      byte = if byte == '/' { target.slash } else { byte }
    }
  }

  is_root = names.is_empty() and target.folder.size == target.root_end
  if not is_root and not paths.is_slash(path[path.size - 1]) { _ = out.pop() }
  if names.is_empty() {
    TargetFolder {}
  } else {
    TargetFolder { number: target.number, size: target.folder.size }
  }
}

// Whether a key starts with a folder's, and a name ends where the folder does.
spec fn is_within(key: [u8], folder: [u8]) -> Bool {
  0 < folder.size <= key.size and key[..folder.size] == folder and key[folder.size - 1] == '/'
}

// Returns how much of a location's key the longest mapping matches, and where that leads.
inline fn Mappings.longest_match(self, key: [u8]) -> (Size, read Target)? {
  // A match is a mapped folder, and never ends in the middle of a name.
  claim if result is some((size, _)) {
    0 < size <= key.size and @targets.has(key[..size]) and key[size - 1] == '/'
  }

  // The target is that folder's own.
  claim if result is some((size, target)) { @targets.get(key[..size]) == target }

  // No mapping that matches is passed over, for a shorter one or for none.
  claim every folder, _ in @targets {
    if is_within(key, folder) { result is some((size, _)) and folder.size <= size }
  }

  var end = min(key.size, @longest_key)
  while key[..end].find_last('/') is some(slash) {
    invariant every folder, _ in @targets {
      if is_within(key, folder) { folder.size <= end }
    }

    if @targets.get(key[..slash + 1]) is some(target) { return (slash + 1, target) }
    end = slash
  }

  none
}
