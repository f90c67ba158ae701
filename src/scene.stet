// Walks a scene's chunks, checks their structure and finds their paths. FORMAT.md has the format.
//
// A scene is first split into pieces, which is quick, and each piece can then be walked by itself.
part splitting, proofs/scene

import io
import ./model/marks { Mark }
import ./model/places
import ./model/text { Reading, State }
import ./paths
import ./quoted

const tag_size = 4
const header_size = tag_size + 8
pub const string_length_size = 4

pub table Problem | message: Str {
  not_a_scene     | "this isn't a scene, which starts with SCN1"
  bad_tag         | "a chunk's tag isn't four capital letters or digits"
  chunk_overruns  | "a chunk runs past the end of what holds it"
  string_overruns | "a string runs past the end of its chunk"
  unclosed_quote  | "a quoted string isn't closed by the end of its line"
  trailing_bytes  | "there's more data after the scene"
}

pub data Damaged { at: Size, problem: Problem }

pub type Form = quoted | length_prefixed

// A path, and the offsets of the bytes that stand for it, which leave out its quotes or its length.
pub data ScenePath { start: Size, end: Size, form: Form, path: [u8] }

// What a walk meets, in the file's order. Only the chunks that can hold paths are reported.
pub type Event = chunk_start(length_at: Size, length: Size) | chunk_end(at: Size) | path(ScenePath)

type Kind = group | strings | text | opaque
data Chunk { kind: Kind, start: Size, end: Size }  // The offsets are those of its body.

// What a walk has to know to begin in the middle of a scene.
type Context {
  ends: List<Size>,  // Where the open chunks end, from the outside in.
  file_size: Size,
  kind: Kind = :group,   // That of the innermost open chunk.
  opaque_end: Size = 0,  // The bytes before this offset are passed over, as geometry's are.
  scanner: quoted.Scanner = quoted.Scanner(),
  scene: Contents,
}
  claim @kind is not :opaque
  claim every end in @ends { end <= @file_size }
  claim every i in 1..@ends.size { @ends[i] <= @ends[i - 1] }

// What a proof supposes that the scene's file holds. Each claim is proved for every value of it.
pub type Contents = ProofOnly<List<u8>>

pub fn any_contents() -> Contents { proof_only([]) }

// The events so far, as the plain walk would name them.
pub type Seen = ProofOnly<List<Mark>>

pub spec fn Event.mark(self) -> Mark {
  match self {
    :chunk_start(length_at, length) => :chunk_start(length_at, length)
    :chunk_end(at) => :chunk_end(at)
    :path(found) => match found.form {
      :quoted => :quoted_path(found.start, found.end, found.path)
      :length_prefixed => :stored_path(found.start, found.end, found.path)
    }
  }
}

// A part of a scene that doesn't end within a header, a length or a path.
pub type Piece { pub readonly start: Size, pub readonly bytes: List<u8>, context: Context }
  claim @start + @bytes.size <= @context.file_size

pub fn Piece.end(self) -> Size { @start + @bytes.size }

pub inline fn Piece.slice(self, from: Size, to: Size) -> [u8] { @bytes[from - @start..to - @start] }

pub fn Piece.into_bytes(take self) -> List<u8> { take @bytes }

pub spec fn Piece.scene(self) -> [u8] { @context.scene }

pub spec fn Piece.has_scene_bytes(self) -> Bool {
  @context.file_size == @scene().size
    and @start + @bytes.size <= @scene().size
    and @bytes == @scene()[@start..@start + @bytes.size]
}

// The piece has the scene's bytes, and starts within its innermost chunk.
pub spec fn Piece.is_sound(self) -> Bool {
  @has_scene_bytes() and max(@start, @context.opaque_end) <= @context.limit()
}

// What the plain walk meets in the piece, if it goes on from the piece's context.
pub spec fn Piece.marks(self) -> [Mark] {
  up_to(@context.remaining(max(@start, @context.opaque_end)), @start + @bytes.size)
}

// Lists that every text chunk reuses.
data Scratch { candidates: List<quoted.Span> = [], unescaped: List<u8> = [] }

// Walks a whole scene on one core.
pub simd fn walk<E>(
  file: io.File,
  piece_size: Size = default_piece_size,
  scene: Contents = any_contents(),
  visit: fn(Event) fails E,
) -> Seen {
  claim never uses files except [files.read, visit]

  // What's visited is just what a plain walk meets, and a damaged scene is refused.
  claim if succeeds and io.holds(file.name, scene) {
    result == marks.of_scene(scene) and marks.is_one_chunk(scene) and marks.are_undamaged(result)
  }

  var splitter = Splitter(file, piece_size, scene)
  var buffer = List<u8>()
  var visited: Seen = proof_only([])
  while splitter.next(file, buffer.take()) is some(piece) {
    // What has been visited is just what the splitter has passed, wherever the pieces ended.
    invariant if io.holds(file.name, scene) { splitter.has_passed(visited) }

    var seen: Seen = proof_only([])
    piece.walk(edit seen, visit)
    visited = proof_only(visited + seen)
    buffer = piece.into_bytes()
    while splitter.pass_gap() is not none {
      // A gap holds nothing that the plain walk meets.
      invariant if io.holds(file.name, scene) { splitter.has_passed(visited) }
    }
  }

  visited
}

pub inline fn Piece.walk<E>(self, edit seen: Seen, visit: fn(Event) fails E) {
  proved require seen == []
  claim if succeeds and @is_sound() { seen == @marks() and marks.are_undamaged(seen) }

  // A list in place of recursion, so that no depth of nesting can overflow the stack.
  var context = copy @context, at = max(@start, @context.opaque_end), scratch = Scratch {}
  while at <= @end() {
    invariant @is_walked_to(at, context, seen)

    while context.close_chunk(at) {
      invariant @is_walked_to(at, context, seen)

      report(:chunk_end(at), edit seen, visit)
    }

    if at == @end() { break }

    if context.kind is :group {
      chunk = @read_header(at, context.limit())
      if chunk.kind is :opaque {
        at = chunk.end
        continue
      }

      report(:chunk_start(at + tag_size, chunk.end - chunk.start), edit seen, visit)
      context.open_chunk(chunk)
      at = chunk.start
    }

    prove @is_walked_to(at, context, seen)
    match context.kind {
      :strings => at = @walk_strings(at, context, edit seen, visit)
      :text => at = @walk_text(at, edit context, edit scratch, edit seen, visit)
      :group | :opaque => {}
    }
  }

  proof piece_is_done(context, at, seen, @end())
}

// Every event goes through here, so that `seen` is just what was visited.
inline fn report<E>(event: Event, edit seen: Seen, visit: fn(Event) fails E) {
  visit(event)
  seen = proof_only(seen + [event.mark()])
}

// Where the innermost open chunk ends.
inline fn Context.limit(self) -> Size { @ends.last() else @file_size }

inline fn Context.open_chunk(edit self, chunk: Chunk) {
  proved require chunk.kind is not :opaque and chunk.end <= @limit()
  claim self == Context { ..old self, ends: @ends, kind: chunk.kind, scanner: quoted.Scanner() }
    and @ends == old @ends + [chunk.end]
  claim if old @kind is :group
      and @file_size == @scene.size
      and chunk.is_in(@scene, (old self).limit()) {
    (old self).remaining(chunk.start - header_size)
      == [Mark.chunk_start(chunk.start - 8, chunk.end - chunk.start)] + @remaining(chunk.start)
  }

  @ends.push(chunk.end)
  @kind = chunk.kind
  @scanner = quoted.Scanner()
}

// Closes the innermost chunk, if it ends at `at`.
inline fn Context.close_chunk(edit self, at: Size) -> Bool {
  claim result == ((old @ends).last() == at) and (result or self == old self)
  claim self == Context { ..old self, ends: @ends, kind: @kind } and @limit() >= (old self).limit()
  claim if result and @file_size == @scene.size {
    (old self).remaining(at) == [Mark.chunk_end(at)] + @remaining(at)
  }

  if @ends.last() != at { return false }
  _ = @ends.pop()
  @kind = :group
  true
}

// The plain walk reads the same chunk there.
spec fn Chunk.is_in(self, scene: [u8], limit: Int) -> Bool {
  at = @start - header_size
  marks.chunk_end(scene, at, limit) == @end
    and (@kind is :group) == marks.is_group(scene, at)
    and (@kind is :strings) == marks.has_tag(scene, at, "STRS")
    and (@kind is :text) == marks.has_tag(scene, at, "TEXT")
}

// Reads the header of a chunk that has to end by `limit`.
inline fn Piece.read_header(self, at: Size, limit: Size) -> Chunk {
  spec is_sound = @has_scene_bytes() and limit <= @context.file_size
  claim if succeeds {
    at + header_size == result.start <= result.end <= limit and result.start <= @end()
  }

  claim if is_sound {
    if succeeds {
      result.is_in(@scene(), limit)
    } else {
      marks.chunk_end(@scene(), at, limit) is none
    }
  }

  start = at + header_size
  if start > limit { fail Damaged { at, problem: :chunk_overruns } }
  header = @slice(at, start)

  kind = kind_of(header) else fail Damaged { at, problem: :bad_tag }
  length = header.load_le64(tag_size)
  if length > u64(limit - start) { fail Damaged { at, problem: :chunk_overruns } }
  Chunk { kind, start, end: start + Int(length) }
}

const scene_tag = "SCN1".bytes.load_le32(0)
const group_tag = "GRUP".bytes.load_le32(0)
const strings_tag = "STRS".bytes.load_le32(0)
const text_tag = "TEXT".bytes.load_le32(0)

inline fn kind_of(header: [u8]) -> Kind? {
  require header.size >= tag_size
  claim (result is not none) == every i in 0..4 { header[i] is 'A'..='Z' | '0'..='9' }
  claim (result == :group) == marks.is_group(header, 0)
  claim (result == :strings) == marks.has_tag(header, 0, "STRS")
  claim (result == :text) == marks.has_tag(header, 0, "TEXT")

  tag = header.load_le32(0)
  if tag == scene_tag or tag == group_tag { return :group }
  if tag == strings_tag { return :strings }
  if tag == text_tag { return :text }
  if tag.le_bytes().all(byte => byte is 'A'..='Z' | '0'..='9') { :opaque } else { none }
}

// Returns the end of the stored string whose length is at `at`. It has to end by `limit`.
inline fn Piece.read_string_end(self, at: Size, limit: Size) -> Size {
  claim if succeeds { at + string_length_size <= result <= limit }
  claim if @has_scene_bytes() and limit <= @context.file_size {
    if succeeds {
      marks.stored_end(@scene(), at, limit) == result
    } else {
      marks.stored_end(@scene(), at, limit) is none
    }
  }

  start = at + string_length_size
  if start > limit { fail Damaged { at, problem: :string_overruns } }
  size = Int(@slice(at, start).load_le32(0))
  if size > limit - start { fail Damaged { at, problem: :string_overruns } }
  start + size
}

// Follows the lengths from one string to the next, and returns where the last one ends.
inline fn Piece.walk_strings<E>(
  self,
  from: Size,
  context: Context,
  edit seen: Seen,
  visit: fn(Event) fails E,
) -> Size {
  proved require context.kind is :strings and @is_walked_to(from, context, seen)
  claim if succeeds { @is_walked_to(result, context, seen) }

  limit = context.limit()
  var at = from
  while at < min(limit, @end()) {
    invariant @is_walked_to(at, context, seen)

    start = at + string_length_size
    end = @read_string_end(at, limit)
    prove if @is_sound() {
      context.remaining(at) == marks.of_stored(@scene(), start, end) + context.remaining(end)
    }

    if end > @end() {
      if not @rules_out_root(start) {
        panic("a piece can only end within a string that has no root")
      }

      prove if @is_sound() { places.root_size(@scene()[start..end]) == 0 }
    } else if paths.is_path(@slice(start, end)) {
      report(
        :path(ScenePath { start, end, form: :length_prefixed, path: @slice(start, end) }),
        edit seen,
        visit,
      )
    }

    at = end
  }

  at
}

// Whether the piece has enough of the string at `start` to show that it has no root.
inline fn Piece.rules_out_root(self, start: Size) -> Bool {
  start + paths.max_root_size <= @end() and paths.root_of(@slice(start, @end())) is none
}

// Returns where the text ends, or the piece if that's sooner.
inline fn Piece.walk_text<E>(
  self,
  at: Size,
  edit context: Context,
  edit scratch: Scratch,
  edit seen: Seen,
  visit: fn(Event) fails E,
) -> Size {
  proved require context.kind is :text and @is_walked_to(at, context, seen)
  claim if succeeds { @is_walked_to(result, context, seen) }

  end = min(context.limit(), @end())
  spec passage = Passage {
    scene: @scene(),
    at,
    end,
    limit: context.limit(),
    first: context.scanner.state(),
  }

  done = @scan_text(at, end, edit context.scanner, edit scratch.candidates)
  spec starts = scratch.candidates.map(span => Int(span.start))
  prove if @is_sound() {
    passage.reading() == Reading { first: passage.first, bytes: @slice(at, end) }
  }

  for i, span in scratch.candidates {
    invariant if @is_sound() {
      seen == old seen + passage.paths_among(starts[..i]) and marks.are_undamaged(seen)
    }

    start = at + span.start
    size = quoted.unescape(@slice(start, @end()), span.end - span.start, edit scratch.unescaped)
    path = scratch.unescaped[..size]
    proof if @is_sound() {
      string_ends_unescaped(passage.reading(), span.start, span.start)
      prove @slice(start, @end())[..span.end - span.start] == @scene()[start..at + span.end]
      prove passage.reading().bytes[span.start..span.end] == @scene()[start..at + span.end]
      prove path == text.unescaped(@scene()[start..at + span.end])
      prove starts[..i + 1][..i] == starts[..i]
      prove passage.paths_among(starts[..i + 1])
        == passage.paths_among(starts[..i]) + marks.of_quoted(@scene(), start, at + span.end)
    }

    if paths.is_path(path) {
      report(:path(ScenePath { start, end: at + span.end, form: :quoted, path }), edit seen, visit)
    }
  }

  if done < end or (end == context.limit() and context.scanner.in_string) {
    fail Damaged { at: end, problem: :unclosed_quote }
  }

  proof if @is_sound() {
    text_can_be_cut(passage, end - at)
    candidates_have_every_path(passage, end - at)
    prove seen == old seen + passage.met(end - at)
  }

  end
}

// Replaces `candidates` with those from `at` to `end`, and returns how far the scanner is done.
inline fn Piece.scan_text(
  self,
  at: Size,
  end: Size,
  edit scanner: quoted.Scanner,
  edit candidates: List<quoted.Span>,
) -> Size {
  require @start <= at <= end <= @end()
  spec reading = Reading { first: (old scanner).state(), bytes: @slice(at, end) }
  claim fails == any i in 0..end - at { reading.is_unclosed(i) }
  claim if succeeds {
    at <= result <= end and scanner.state() == reading.state(result - at)
  }

  claim if succeeds { quoted.are_candidates(reading, result - at, candidates) }

  candidates.clear()
  at + (scanner.scan(@slice(at, @end()), end - at, edit candidates) catch unclosed {
    fail Damaged { at: at + unclosed.at, problem: :unclosed_quote }
  })
}
