// Walks a scene's chunks, checks their structure and finds their paths. FORMAT.md has the format.
//
// A scene is first split into pieces, which is quick, and each piece can then be walked by itself.
part splitting

import io
import ./paths
import ./quoted

const tag_size = 4
const header_size = tag_size + 8
pub const string_length_size = 4

pub table Problem | message: Str {
  not_a_scene     | "this isn't a scene, which starts with SCN1"
  bad_tag         | "a chunk's tag isn't four capital letters or digits"
  chunk_overruns  | "a chunk runs past the end of what holds it"
  string_overruns | "a string runs past the end of its chunk"
  unclosed_quote  | "a quoted string isn't closed by the end of its line"
  trailing_bytes  | "there's more data after the scene"
}

pub data Damaged { at: Size, problem: Problem }

pub type Form = quoted | length_prefixed

// A path, and the offsets of the bytes that stand for it, which leave out its quotes or its length.
pub data Found { start: Size, end: Size, form: Form, path: [u8] }

// What a walk meets, in the file's order. Only the chunks that can hold paths are reported.
pub type Event = chunk_start(length_at: Size, length: Size) | chunk_end(at: Size) | path(Found)

type Kind = group | strings | text | opaque
data Chunk { kind: Kind, start: Size, end: Size }  // The offsets are those of its body.

// What a walk has to know to begin in the middle of a scene.
data Context {
  ends: List<Size>,  // Where the open chunks end, from the outside in.
  file_size: Size,
  kind: Kind = :group,   // That of the innermost open chunk.
  opaque_end: Size = 0,  // The bytes before this offset are passed over, as geometry's are.
  scanner: quoted.Scanner = quoted.Scanner(),
}

// A part of a scene that doesn't end within a header, a length or a path.
pub type Piece { pub readonly start: Size, pub readonly bytes: List<u8>, context: Context }

pub fn Piece.end(self) -> Size { @start + @bytes.size }

pub inline fn Piece.slice(self, from: Size, to: Size) -> [u8] { @bytes[from - @start..to - @start] }

pub fn Piece.into_bytes(take self) -> List<u8> { take @bytes }

// Lists that every text chunk reuses.
data Scratch { candidates: List<quoted.Span> = [], unescaped: List<u8> = [] }

// Walks a whole scene on one core.
pub simd fn walk<E>(
  file: io.File,
  piece_size: Size = default_piece_size,
  visit: fn(Event) fails E,
) {
  var splitter = Splitter(file, piece_size), buffer = List<u8>()
  while splitter.next(file, buffer.take()) is some(piece) {
    piece.walk(visit)
    buffer = piece.into_bytes()
    while splitter.pass_gap() is not none {}
  }
}

pub inline fn Piece.walk<E>(self, visit: fn(Event) fails E) {
  // A list in place of recursion, so that no depth of nesting can overflow the stack.
  var context = copy @context, at = max(@start, @context.opaque_end), scratch = Scratch {}
  while at <= @end() {
    while context.close_chunk(at) { visit(:chunk_end(at)) }
    if at == @end() { return }

    if context.kind is :group {
      chunk = @read_header(at, context.limit())
      if chunk.kind is :opaque {
        at = chunk.end
        continue
      }

      visit(:chunk_start(at + tag_size, chunk.end - chunk.start))
      context.open_chunk(chunk)
      at = chunk.start
    }

    match context.kind {
      :strings => at = @walk_strings(at, context.limit(), found => visit(:path(found)))
      :text => at = @walk_text(at, edit context, edit scratch, found => visit(:path(found)))
      :group | :opaque => {}
    }
  }
}

// Where the innermost open chunk ends.
inline fn Context.limit(self) -> Size { @ends.last() else @file_size }

inline fn Context.open_chunk(edit self, chunk: Chunk) {
  @ends.push(chunk.end)
  @kind = chunk.kind
  @scanner = quoted.Scanner()
}

// Closes the innermost chunk, if it ends at `at`.
inline fn Context.close_chunk(edit self, at: Size) -> Bool {
  if @ends.last() != at { return false }
  _ = @ends.pop()
  @kind = :group
  true
}

// Reads the header of a chunk that has to end by `limit`.
inline fn Piece.read_header(self, at: Size, limit: Size) -> Chunk {
  start = at + header_size
  if start > limit { fail Damaged { at, problem: :chunk_overruns } }
  header = @slice(at, start)
  kind = kind_of(header.load_le32(0)) else fail Damaged { at, problem: :bad_tag }
  length = header.load_le64(tag_size)
  if length > u64(limit - start) { fail Damaged { at, problem: :chunk_overruns } }
  Chunk { kind, start, end: start + Int(length) }
}

const scene_tag = "SCN1".bytes.load_le32(0)
const group_tag = "GRUP".bytes.load_le32(0)
const strings_tag = "STRS".bytes.load_le32(0)
const text_tag = "TEXT".bytes.load_le32(0)

inline fn kind_of(tag: u32) -> Kind? {
  if tag == scene_tag or tag == group_tag { return :group }
  if tag == strings_tag { return :strings }
  if tag == text_tag { return :text }
  if tag.le_bytes().all(byte => byte is 'A'..='Z' | '0'..='9') { :opaque } else { none }
}

// Returns the end of the stored string whose length is at `at`. It has to end by `limit`.
inline fn Piece.read_string_end(self, at: Size, limit: Size) -> Size {
  start = at + string_length_size
  if start > limit { fail Damaged { at, problem: :string_overruns } }
  size = Int(@slice(at, start).load_le32(0))
  if size > limit - start { fail Damaged { at, problem: :string_overruns } }
  start + size
}

// Follows the lengths from one string to the next, and returns where the last one ends.
inline fn Piece.walk_strings<E>(self, from: Size, limit: Size, visit: fn(Found) fails E) -> Size {
  var at = from
  while at < min(limit, @end()) {
    start = at + string_length_size
    at = @read_string_end(at, limit)

    // A piece can only end within a string that has no root.
    if at <= @end() and paths.is_path(@slice(start, at)) {
      visit(Found { start, end: at, form: :length_prefixed, path: @slice(start, at) })
    }
  }

  at
}

// Returns where the text ends, or the piece if that's sooner.
inline fn Piece.walk_text<E>(
  self,
  at: Size,
  edit context: Context,
  edit scratch: Scratch,
  visit: fn(Found) fails E,
) -> Size {
  end = min(context.limit(), @end())
  done = @scan_text(at, end, edit context.scanner, edit scratch.candidates)
  for span in scratch.candidates {
    start = at + span.start
    size = quoted.unescape(@slice(start, @end()), span.end - span.start, edit scratch.unescaped)
    path = scratch.unescaped[..size]
    if paths.is_path(path) {
      visit(Found { start, end: at + span.end, form: :quoted, path })
    }
  }

  if done < end or (end == context.limit() and context.scanner.in_string) {
    fail Damaged { at: end, problem: :unclosed_quote }
  }

  end
}

// Replaces `candidates` with those from `at` to `end`, and returns how far the scanner is done.
inline fn Piece.scan_text(
  self,
  at: Size,
  end: Size,
  edit scanner: quoted.Scanner,
  edit candidates: List<quoted.Span>,
) -> Size {
  candidates.clear()
  at + (scanner.scan(@slice(at, @end()), end - at, edit candidates) catch unclosed {
    fail Damaged { at: at + unclosed.at, problem: :unclosed_quote }
  })
}
