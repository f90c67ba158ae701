// A slow and obvious reading of FORMAT.md and README.md. It shares no code with the program.

pub data Malformed {}
pub data Located { start: Int, end: Int, string: List<u8> }

pub fn is_slash(byte: u8) -> Bool { byte == '/' or byte == '\\' }

pub fn is_path(s: [u8]) -> Bool {
  has_root = (s.size >= 1 and s[0] == '/')
    or (s.size >= 2 and is_slash(s[0]) and is_slash(s[1]))
    or (s.size >= 3 and s[0] is 'a'..='z' | 'A'..='Z' and s[1] == ':' and is_slash(s[2]))
  has_root and s.all(byte => byte >= 32 and byte != 127) and s.any(byte => not is_slash(byte))
}

pub fn quoted_strings(text: [u8]) -> List<Located> {
  var found = List<Located>(), start: Int? = none, string = List<u8>(), at = 0
  while at < text.size {
    byte = text[at]
    if byte == '\\' and text.get(at + 1) is some('\\' | '"') {
      at += 1
      string.push(text[at])
    } else if start is some(opened_at) {
      if byte == '\n' { fail Malformed {} }
      if byte == '"' {
        found.push(Located { start: opened_at, end: at, string })
        start = none
      }

      string.push(byte)
    } else if byte == '"' {
      start = at + 1
      string.clear()
    } else if byte == '#' {
      while at < text.size and text[at] != '\n' { at += 1 }
    }

    at += 1
  }

  if start is not none { fail Malformed {} }
  found
}

pub fn stored_strings(body: [u8]) -> List<Located> {
  var found = List<Located>(), at = 0
  while at < body.size {
    size = body.le32(at) else fail Malformed {}
    string = body.slice(at + 4, at + 4 + size) else fail Malformed {}
    found.push(Located { start: at + 4, end: at + 4 + size, string })
    at += 4 + size
  }

  found
}

pub data Chunk { tag: Text, body_at: Int, body: List<u8> }

pub fn chunks(bytes: [u8]) -> List<Chunk> {
  var found = List<Chunk>(), at = 0
  while at < bytes.size {
    length = bytes.le64(at + 4) else fail Malformed {}
    tag = bytes[at..at + 4]
    if length > u64(bytes.size) or not tag.all(c => c is 'A'..='Z' | '0'..='9') {
      fail Malformed {}
    }

    body = bytes.slice(at + 12, at + 12 + Int(length)) else fail Malformed {}
    found.push(Chunk { tag: tag.utf8_lossy(), body_at: at + 12, body })
    at += 12 + body.size
  }

  found
}

fn strings_in(bytes: [u8]) -> List<Located> {
  var found = List<Located>()
  for chunk in chunks(bytes) {
    inner = match chunk.tag {
      "SCN1" | "GRUP" => strings_in(chunk.body)
      "STRS" => stored_strings(chunk.body)
      "TEXT" => quoted_strings(chunk.body)
      else => []
    }

    for it in inner {
      found.push(Located { ..it, start: chunk.body_at + it.start, end: chunk.body_at + it.end })
    }
  }

  found
}

pub fn paths_in(scene: [u8]) -> List<Located> {
  if not scene.starts_with("SCN1") or chunks(scene).size != 1 { fail Malformed {} }
  strings_in(scene).filter(located => is_path(located.string))
}

// A path's root as it's written, but with forward slashes, and then the root that this stands for.
fn roots(path: Str) -> (Text, Text) {
  forward = path.replace(`\`, "/")
  if forward.lower_ascii().starts_with("//?/unc/") { return (forward[..8], "//") }
  if forward.bytes is ['/', '/', '?', '/', 'a'..='z' | 'A'..='Z', ':', '/', ..] {
    return (forward[..7], forward[4..7])
  }

  size = if forward.starts_with("//") { 2 } else if forward.starts_with("/") { 1 } else { 3 }
  (forward[..size], forward[..size])
}

// A path's root, which is "/", "//" or as in "P:/", and then its names.
pub fn parts(path: Str) -> List<Text> {
  (written, root) = roots(path)
  var found: List<Text> = [root]
  rest = if root == "/" { path[1..] } else { path[written.size..].replace(`\`, "/") }
  for name in rest.split('/') {
    if name == ".." {
      if found.size > (if root == "//" { 3 } else { 1 }) { _ = found.pop() }
    } else if name != "" and name != "." {
      found.push(name)
    }
  }

  found
}

pub fn comparable_parts(path: Str) -> List<Text> {
  if parts(path)[0] == "/" { parts(path) } else { parts(path.lower_ascii()) }
}

pub data Mapping { from: Text, to: Text }

// A mapping takes either slash, even under `/`.
pub fn loose(path: Str) -> Text { path.replace(`\`, "/") }

pub fn moved(path: Str, mappings: [Mapping], lower_case: Bool = false) -> Text? {
  mine = comparable_parts(loose(path))
  matching = mappings.filter(mapping => {
    theirs = comparable_parts(loose(mapping.from))
    mine.first_items(theirs.size) == theirs
  })

  winner = try matching.max_by(mapping => parts(loose(mapping.from)).size)
  own = copy parts(loose(path))[parts(loose(winner.from)).size..]
  all = parts(loose(winner.to))
    + if lower_case { own.map(name => in_lower_case(name)) } else { own }
  var forward = roots(winner.to).0 + all[1..].join("/")
  if all.size > 1 and is_slash(path[path.size - 1]) { forward.add("/") }
  if winner.to.bytes.first_where(byte => is_slash(byte)) == '\\' {
    forward.replace("/", `\`)
  } else {
    forward
  }
}

pub fn quote(string: [u8]) -> List<u8> { string.replace(`\`, `\\`).replace(`"`, `\"`) }

fn moved_string(
  string: [u8],
  mappings: [Mapping],
  winners: Map<Text, Text>,
  lower_case: Bool,
) -> List<u8>? {
  if not is_path(string) { return none }
  mapped = moved(string.utf8_lossy(), mappings, lower_case)
  if winners.get(mapped else string.utf8_lossy()) is some(winner) { return copy winner.bytes }
  (try mapped).into_bytes()
}

// Builds each chunk again from the inside out, so that no length is ever adjusted.
pub fn moved_scene(
  bytes: [u8],
  mappings: [Mapping],
  winners: Map<Text, Text> = Map(),
  lower_case: Bool = false,
) -> List<u8> {
  var out = List<u8>()
  for chunk in chunks(bytes) {
    var body = copy chunk.body
    match chunk.tag {
      "SCN1" | "GRUP" => body = moved_scene(chunk.body, mappings, winners, lower_case)
      "STRS" => body = stored_strings(chunk.body).flat_map(it => {
        string = moved_string(it.string, mappings, winners, lower_case) else copy it.string
        concat([u32(string.size).le_bytes(), string])
      })
      "TEXT" => for it in reverse quoted_strings(chunk.body) {
        if moved_string(it.string, mappings, winners, lower_case) is some(path) {
          body = concat([body[..it.start], quote(path), body[it.end..]])
        }
      }
      else => {}
    }

    out.extend(concat([chunk.tag, u64(body.size).le_bytes(), body]))
  }

  out
}

// The width of the frame pattern that a name starts with, and the pattern's size.
fn frame_pattern(name: [u8]) -> (Int, Int)? {
  hashes = name.find_where(byte => byte != '#') else name.size
  if hashes == 1 and name.get(1) is some('0'..='9') { return none }
  if hashes > 0 { return (hashes, hashes) }
  if name.starts_with("%d") { return (1, 2) }
  if name.starts_with("%0")
      and name.find('d') is some(end)
      and name[1..end].parse_digits(10) is some(width) {
    return (Int(width), end + 1)
  }

  rest = try name.strip_prefix("$F")
  match rest.first() else ' ' {
    '0'..='9' => {
      count = rest.find_where(byte => byte is not '0'..='9') else rest.size
      (try rest[..count].parse_digits(10), 2 + count)
    }
    'a'..='z' | 'A'..='Z' => none
    else => (1, 2)
  }
}

// This is 0 if the name doesn't start with a pattern.
fn size_of_pattern(name: [u8]) -> Int {
  if name.starts_with("<UDIM>") { 6 } else { frame_pattern(name)?.1 else 0 }
}

// This is 0 if the name doesn't start with a variable.
fn size_of_variable(name: [u8]) -> Int {
  if name.starts_with(`${`) { return min(name.find_or_end('}') + 1, name.size) }
  if name.starts_with("<") { return min(name.find_or_end('>') + 1, name.size) }
  word = name.strip_prefix("$") else return 0
  1 + (word.find_where(byte => byte is not 'a'..='z' | 'A'..='Z' | '0'..='9' | '_') else word.size)
}

// Lowers the whole name, and then puts each of its variables back.
pub fn in_lower_case(name: Str) -> Text {
  var lowered = name.bytes.lower_ascii(), start = 0
  while start < name.size {
    size = size_of_variable(name.bytes[start..])
    for at in start..start + size { lowered[at] = name[at] }
    start += max(size, 1)
  }

  lowered.utf8_lossy()
}

// Whether these bytes are how printf writes some frame, at this width.
fn is_frame(bytes: [u8], width: Int) -> Bool {
  if bytes.size < width { return false }
  digits = bytes.strip_prefix("-") else bytes
  if digits.is_empty() or not digits.all(byte => byte is '0'..='9') { return false }
  magnitude = digits[digits.find_where(byte => byte != '0') else digits.size - 1..]
  sign = if bytes[0] == '-' and magnitude != "0".bytes { "-" } else { "" }
  bytes == concat([sign, "0".repeat(max(width - sign.size - magnitude.size, 0)), magnitude])
}

// Whether a name becomes the listed one, with a number in place of any of its patterns.
fn expands_to(name: [u8], listed: [u8], ignores_case: Bool) -> Bool {
  if name.is_empty() or listed.is_empty() { return name.size == listed.size }
  var size = 1, ends = List<Int>()
  if name.starts_with("<UDIM>") {
    size = 6
    if listed.first_items(4).parse_digits(10) is some(tile) and tile >= 1001 { ends.push(4) }
  } else if frame_pattern(name) is some((width, pattern_size)) {
    size = pattern_size
    for end in 1..=listed.size {
      if is_frame(listed[..end], width) { ends.push(end) }
    }
  }

  spelling = name[..size].map(byte => if ignores_case { byte.lower_ascii() } else { byte })
  if listed.starts_with(spelling) { ends.push(size) }
  ends.any(end => expands_to(name[size..], listed[end..], ignores_case))
}

// A path's place, and the size of the pattern that starts at each byte of its names.
pub data Identity { place: List<Text>, patterns: List<Int> }

pub fn identity(path: Str) -> Identity {
  names = parts(path).join("/")
  patterns = List.filled_by(names.size, at => size_of_pattern(names.bytes[at..]))
  Identity { place: comparable_parts(path), patterns }
}

// Compares each path with each listed file, a name at a time, as README.md describes.
pub fn missing(used: [Text], listed: [Text]) -> List<Text> {
  files = listed.map(line => comparable_parts(line))
  var absent = List<Text>(), reported = Set<Identity>()
  for path in used {
    (names, place) = (parts(path), comparable_parts(path))
    is_listed = files.any(file => {
      file.first_items(place.size) == place
        or (names.size <= file.size and every i in 0..names.size {
          expands_to(names[i], file[i], ignores_case: names[0] != "/")
        })
    })

    if not is_listed and reported.add(identity(path)) { absent.push(path) }
  }

  absent
}

// The listed name with the other's patterns put back, if it stands for that one in any case.
fn put_back(name: [u8], listed: [u8], is_on_windows: Bool) -> List<u8>? {
  if name.is_empty() {
    return if listed.is_empty() { List<u8>() } else { none }
  }

  pattern_size = size_of_pattern(name)
  if pattern_size == 0 {
    if (try listed.first()).lower_ascii() != name[0].lower_ascii() { return none }
    return concat([listed[..1], try put_back(name[1..], listed[1..], is_on_windows)])
  }

  pattern = name[..pattern_size]
  for end in 1..=listed.size {
    filling = if is_on_windows { listed[..end].lower_ascii() } else { copy listed[..end] }
    if expands_to(pattern, filling, ignores_case: is_on_windows)
        and put_back(name[pattern_size..], listed[end..], is_on_windows) is some(rest) {
      return concat([pattern, rest])
    }
  }

  none
}

fn folder_names(path: Str) -> List<Text> {
  names = parts(path)
  names[1..max(names.size - 1, 1)]
}

fn has_pattern(name: [u8]) -> Bool {
  name.contains("<UDIM>") or any at in 0..name.size { frame_pattern(name[at..]) is not none }
}

pub fn is_inside(path: Str, folders: [Text]) -> Bool {
  place = comparable_parts(path)
  folders
    .map(folder => comparable_parts(folder))
    .any(folder => { folder.size < place.size and place[..folder.size] == folder })
}

// The candidates for a missing path that have the most folder names like its own.
fn best_candidates(path: Str, listed: [Text], folders: [Text]) -> List<Text> {
  names = parts(path)
  name = names[names.size - 1]
  is_folder = path.ends_with("/") or (names[0] != "/" and path.ends_with(`\`))
  if not name.has('.') or is_folder or folder_names(path).any(it => has_pattern(it)) { return [] }

  var candidates = List<Text>(), places = Set<List<Text>>()
  for line in listed {
    theirs = parts(line)
    folder = line.strip_suffix(theirs[theirs.size - 1]) else continue
    spelled = put_back(name, line[folder.size..], is_on_windows: theirs[0] != "/") else continue
    candidate = "{folder}{spelled.utf8_lossy()}"
    if is_path(line) and is_inside(line, folders) and places.add(comparable_parts(candidate)) {
      candidates.push(candidate)
    }
  }

  most = candidates.map(candidate => names_alike(path, candidate)).max()
  candidates.filter(candidate => names_alike(path, candidate) == most)
}

fn names_alike(a: Str, b: Str) -> Int {
  var ours = folder_names(a.lower_ascii()), theirs = folder_names(b.lower_ascii()), count = 0
  while ours.pop() is some(name) and theirs.pop() == name { count += 1 }
  count
}

pub data Relinked {
  winners: Map<Text, Text> = Map(),
  report: List<Text> = [],
  missing: List<Text> = [],
}

// Compares each missing path with each line, as README.md describes.
pub fn relinked(used: [Text], listed: [Text], folders: [Text]) -> Relinked {
  var winners = Map<Text, Text>(), report = List<Text>(), reported = Set<Identity>()
  for path in Set.of(used) {
    best = best_candidates(path, listed, folders)
    if best.is_empty() or missing([path], listed).is_empty() { continue }
    if best is [winner] { winners[path] = winner }
    if reported.add(identity(path)) {
      report.push(match best {
        [winner] => "relinked {path} => {winner}\n"
        else => "tied {path}: {best.size} candidates\n"
      })
    }
  }

  after = used.map(path => copy (winners.get(path) else path))
  Relinked { winners, report, missing: missing(after, listed) }
}
