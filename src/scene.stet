// Walks a scene's chunks, checks their structure and finds their paths. FORMAT.md has the format.
import ./paths
import ./quoted
import ./window { Window }

const tag_size = 4
const header_size = tag_size + 8
pub const string_length_size = 4

pub table Problem | message: Str {
  not_a_scene     | "this isn't a scene, which starts with SCN1"
  bad_tag         | "a chunk's tag isn't four capital letters or digits"
  chunk_overruns  | "a chunk runs past the end of what holds it"
  string_overruns | "a string runs past the end of its chunk"
  unclosed_quote  | "a quoted string isn't closed by the end of its line"
  trailing_bytes  | "there's more data after the scene"
}

pub data Damaged { at: Size, problem: Problem }

pub type Form = quoted | length_prefixed

// A path, and the offsets of the bytes that stand for it, which leave out its quotes or its length.
pub data Found { start: Size, end: Size, form: Form, path: [u8] }

// What a walk meets, in the file's order. Only the chunks that can hold paths are reported.
pub type Event = chunk_start(length_at: Size, length: Size) | chunk_end | path(Found)

type Kind = group | strings | text | opaque
data Chunk { kind: Kind, start: Size, end: Size }  // The offsets are those of its body.

// Lists that every text chunk reuses.
data Scratch { candidates: List<quoted.Span> = [], unescaped: List<u8> = [] }

pub fn walk<E>(edit input: Window, visit: fn(Event) fails E) {
  check_outermost_chunk(edit input)

  // A list in place of recursion, so that no depth of nesting can overflow the stack.
  var group_ends = List<Size>(), at: Size = 0, scratch = Scratch {}
  loop {
    chunk = read_header(edit input, at, group_ends.last() else input.file_size)
    match chunk.kind {
      :group => {
        visit(chunk.start_event())
        group_ends.push(chunk.end)
      }
      :strings => {
        visit(chunk.start_event())
        walk_strings(edit input, chunk, found => visit(:path(found)))
        visit(:chunk_end)
      }
      :text => {
        visit(chunk.start_event())
        walk_text(edit input, chunk, edit scratch, found => visit(:path(found)))
        visit(:chunk_end)
      }
      :opaque => {}
    }

    at = if chunk.kind is :group { chunk.start } else { chunk.end }
    while group_ends.last() == at {
      _ = group_ends.pop()
      visit(:chunk_end)
    }

    if group_ends.is_empty() { return }
  }
}

fn Chunk.start_event(self) -> Event { :chunk_start(@start - header_size + tag_size, @end - @start) }

fn check_outermost_chunk(edit input: Window) {
  if input.file_size < tag_size or input.read(0, tag_size) != "SCN1".bytes {
    fail Damaged { at: 0, problem: :not_a_scene }
  }

  end = read_header(edit input, 0, input.file_size).end
  if end < input.file_size { fail Damaged { at: end, problem: :trailing_bytes } }
}

// Reads the header of a chunk that has to end by `limit`.
fn read_header(edit input: Window, at: Size, limit: Size) -> Chunk {
  start = at + header_size
  if start > limit { fail Damaged { at, problem: :chunk_overruns } }
  header = input.read(at, header_size)
  kind = kind_of(header[..tag_size]) else fail Damaged { at, problem: :bad_tag }
  length = header.load_le64(tag_size)
  if length > u64(limit - start) { fail Damaged { at, problem: :chunk_overruns } }
  Chunk { kind, start, end: start + Int(length) }
}

fn kind_of(tag: [u8]) -> Kind? {
  match tag {
    "SCN1" | "GRUP" => :group
    "STRS" => :strings
    "TEXT" => :text
    else => if tag.all(byte => byte is 'A'..='Z' | '0'..='9') { :opaque } else { none }
  }
}

// Follows the lengths from one string to the next, and only reads on in those that have a root.
fn walk_strings<E>(edit input: Window, chunk: Chunk, visit: fn(Found) fails E) {
  var at = chunk.start
  while at < chunk.end {
    start = at + string_length_size
    if start > chunk.end { fail Damaged { at, problem: :string_overruns } }
    size = Int(input.read(at, string_length_size).load_le32(0))
    if size > chunk.end - start { fail Damaged { at, problem: :string_overruns } }

    if paths.root_of(input.read(start, min(size, paths.max_root_size))) is not none {
      path = input.read(start, size)
      if paths.is_path(path) {
        visit(Found { start, end: start + size, form: :length_prefixed, path })
      }
    }

    at = start + size
  }
}

fn walk_text<E>(edit input: Window, chunk: Chunk, edit scratch: Scratch, visit: fn(Found) fails E) {
  var scanner = quoted.Scanner(), at = chunk.start, unfinished: Size = 0
  while at + unfinished < chunk.end {
    // Doubling keeps the time linear when a candidate is longer than the window.
    piece = input.view(at, min(2 * unfinished + 1, chunk.end - at), chunk.end)
    scratch.candidates.clear()
    done = scanner.scan(piece, edit scratch.candidates) catch unclosed {
      fail Damaged { at: at + unclosed.at, problem: :unclosed_quote }
    }

    for span in scratch.candidates {
      quoted.unescape(piece[span.start..span.end], edit scratch.unescaped)
      if paths.is_path(scratch.unescaped) {
        visit(Found {
          start: at + span.start,
          end: at + span.end,
          form: :quoted,
          path: scratch.unescaped,
        })
      }
    }

    unfinished = piece.size - done
    at += done
  }

  if unfinished > 0 or scanner.in_string {
    fail Damaged { at: chunk.end, problem: :unclosed_quote }
  }
}
