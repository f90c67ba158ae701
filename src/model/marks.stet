// The plain walk of FORMAT.md, which has the whole scene at hand, and no masks or pieces.
import ./places
import ./text { State }

// What the walk meets.
pub spec type Mark =
  | chunk_start(length_at: Int, length: Int)
  | chunk_end(at: Int)
  | stored_path(start: Int, end: Int, path: List<u8>)
  | quoted_path(start: Int, end: Int, path: List<u8>)
  | damage(at: Int)

pub spec fn of_scene(scene: [u8]) -> [Mark] { in_chunks(scene, 0, scene.size) }

pub spec fn is_one_chunk(scene: [u8]) -> Bool {
  chunk_end(scene, 0, scene.size) == scene.size and has_tag(scene, 0, "SCN1")
}

pub spec fn are_undamaged(marks: [Mark]) -> Bool {
  every mark in marks { mark is not :damage(_) }
}

// Where the chunk at `at` ends, unless its header is damaged.
pub spec fn chunk_end(scene: [u8], at: Int, limit: Int) -> Int? {
  opaque

  claim if result is some(end) { 0 <= at and at + 12 <= end <= limit <= scene.size }

  if not (0 <= at and at + 12 <= limit <= scene.size) { return none }
  end = at + 12 + scene.load_le64(at + 4)
  is_tag = every i in at..at + 4 { scene[i] is 'A'..='Z' | '0'..='9' }
  if is_tag and end <= limit { end } else { none }
}

pub spec fn has_tag(scene: [u8], at: Int, tag: [u8]) -> Bool { appears_at(scene, tag, at) }

pub spec fn is_group(scene: [u8], at: Int) -> Bool {
  has_tag(scene, at, "SCN1") or has_tag(scene, at, "GRUP")
}

pub spec fn is_geometry(scene: [u8], at: Int) -> Bool {
  not (is_group(scene, at) or has_tag(scene, at, "STRS") or has_tag(scene, at, "TEXT"))
}

pub spec fn in_chunks(scene: [u8], at: Int, limit: Int) -> [Mark] {
  decreases (limit - at, 2)

  if at >= limit { return [] }
  end = chunk_end(scene, at, limit) else return [:damage(at)]
  in_chunk(scene, at, end) + in_chunks(scene, end, limit)
}

pub spec fn in_chunk(scene: [u8], at: Int, end: Int) -> [Mark] {
  decreases (end - at, 1)

  if end < at + 12 or is_geometry(scene, at) { return [] }
  [Mark.chunk_start(at + 4, end - at - 12)] + in_body(scene, at, end) + [Mark.chunk_end(end)]
}

pub spec fn in_body(scene: [u8], at: Int, end: Int) -> [Mark] {
  require at + 12 <= end
  decreases (end - at, 0)

  if is_group(scene, at) { return in_chunks(scene, at + 12, end) }
  if has_tag(scene, at, "STRS") { return in_strings(scene, at + 12, end) }
  in_text(scene, at + 12, end, State {})
}

// Where the stored string whose length is at `at` ends, unless that's past the limit.
pub spec fn stored_end(scene: [u8], at: Int, limit: Int) -> Int? {
  if not (0 <= at and at + 4 <= limit <= scene.size) { return none }
  end = at + 4 + scene.load_le32(at)
  if end <= limit { end } else { none }
}

pub spec fn in_strings(scene: [u8], at: Int, limit: Int) -> [Mark] {
  decreases limit - at

  if at >= limit { return [] }
  end = stored_end(scene, at, limit) else return [:damage(at)]
  of_stored(scene, at + 4, end) + in_strings(scene, end, limit)
}

pub spec fn of_stored(scene: [u8], start: Int, end: Int) -> [Mark] {
  if 0 <= start <= end <= scene.size and places.is_path(scene[start..end]) {
    [:stored_path(start, end, scene[start..end])]
  } else {
    []
  }
}

pub spec fn in_text(scene: [u8], at: Int, limit: Int, state: State) -> [Mark] {
  decreases limit - at

  if not (0 <= at < limit <= scene.size) { return [] }
  of_byte(scene, at, limit, state) + in_text(scene, at + 1, limit, state.after(scene[at]))
}

// A quoted path is met at its first quote.
pub spec fn of_byte(scene: [u8], at: Int, limit: Int, state: State) -> [Mark] {
  byte = scene.get(at) else return []
  next = state.after(byte)
  if (state.in_string and byte == '\n') or (next.in_string and at + 1 == limit) {
    return [:damage(at)]
  }

  if state.in_string or not next.in_string { return [] }
  of_quoted(scene, at + 1, text.string_end(scene, at + 1, limit, next))
}

pub spec fn of_quoted(scene: [u8], start: Int, end: Int) -> [Mark] {
  if not (0 <= start <= end <= scene.size) { return [] }
  string = text.unescaped(scene[start..end])
  if places.is_path(string) { [:quoted_path(start, end, string)] } else { [] }
}
