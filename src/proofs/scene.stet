// Lemmas that tie the walk of a piece to the plain walk of the whole scene.
part of scene

// A mark belongs to the first piece that reaches this offset.
spec fn offset_of(mark: Mark) -> Int {
  match mark {
    :chunk_start(at, _) | :chunk_end(at) | :stored_path(_, at, _) | :quoted_path(at, _, _) => at
    :damage(at) => at + 1
  }
}

spec fn are_by(some_marks: [Mark], end: Int) -> Bool {
  every mark in some_marks { offset_of(mark) <= end }
}

spec fn are_between(some_marks: [Mark], start: Int, end: Int) -> Bool {
  every mark in some_marks { start < offset_of(mark) <= end }
}

// The marks before the first that's past `end`.
spec fn up_to(all: [Mark], end: Int) -> [Mark] {
  decreases all.size

  if all.size == 0 or offset_of(all[0]) > end { [] } else { [all[0]] + up_to(all[1..], end) }
}

proof fn up_to_of_join(first: [Mark], rest: [Mark], end: Int) {
  decreases first.size
  claim up_to(first + rest, end)
    == if are_by(first, end) { first + up_to(rest, end) } else { up_to(first, end) }

  if first.size > 0 { up_to_of_join(first[1..], rest, end) }
}

proof fn text_marks_are_inside(scene: [u8], at: Int, limit: Int, state: State) {
  decreases limit - at
  claim are_between(marks.in_text(scene, at, limit, state), at, limit)

  if 0 <= at < limit <= scene.size {
    text_marks_are_inside(scene, at + 1, limit, state.after(scene[at]))
  }
}

proof fn string_marks_are_inside(scene: [u8], at: Int, limit: Int) {
  decreases limit - at
  claim are_between(marks.in_strings(scene, at, limit), at, limit)

  if marks.stored_end(scene, at, limit) is some(end) { string_marks_are_inside(scene, end, limit) }
}

proof fn chunk_marks_are_inside(scene: [u8], at: Int, limit: Int) {
  decreases limit - at
  claim if marks.chunk_end(scene, at, limit) is some(end) {
    are_between(marks.in_chunk(scene, at, end), at, end)
  }

  claim are_between(marks.in_chunks(scene, at, limit), at, limit)

  if marks.chunk_end(scene, at, limit) is some(end) {
    chunk_marks_are_inside(scene, at + 12, end)
    string_marks_are_inside(scene, at + 12, end)
    text_marks_are_inside(scene, at + 12, end, State {})
    chunk_marks_are_inside(scene, end, limit)
  }
}

// What the plain walk has yet to meet in the innermost open chunk.
spec fn Context.rest_of_chunk(self, at: Int) -> [Mark] {
  match @kind {
    :strings => marks.in_strings(@scene, at, @limit())
    :text => marks.in_text(@scene, at, @limit(), @scanner.state())
    :group | :opaque => marks.in_chunks(@scene, at, @limit())
  }
}

// What it meets from the end of the innermost of these chunks on.
spec fn from_ends(scene: [u8], ends: [Size]) -> [Mark] {
  decreases ends.size

  end = ends.last() else return []
  outer = ends[..ends.size - 1]
  [Mark.chunk_end(end)]
    + marks.in_chunks(
      scene,
      end,
      if outer.size > 0 { Int(outer[outer.size - 1]) } else { scene.size },
    )
    + from_ends(scene, outer)
}

spec fn Context.remaining(self, at: Int) -> [Mark] { @rest_of_chunk(at) + from_ends(@scene, @ends) }

proof fn rest_is_inside(context: Context, at: Int) {
  claim are_between(context.rest_of_chunk(at), at, context.limit())

  chunk_marks_are_inside(context.scene, at, context.limit())
  string_marks_are_inside(context.scene, at, context.limit())
  text_marks_are_inside(context.scene, at, context.limit(), context.scanner.state())
}

// Once the chunks that end by `end` are closed, every mark that's left belongs to a later piece.
proof fn piece_is_done(context: Context, at: Int, met: [Mark], end: Int) {
  claim if end <= at and (context.ends.is_empty() or end < context.limit()) and are_by(met, end) {
    up_to(met + context.remaining(at), end) == met
  }

  rest_is_inside(context, at)
  up_to_of_join(met, context.remaining(at), end)
}

// A piece of a text chunk, from `at` to `end`. The chunk goes on to `limit`.
spec data Passage { scene: List<u8>, at: Int, end: Int, limit: Int, first: State }

spec fn Passage.is_in_scene(self) -> Bool { 0 <= @at <= @end <= @limit <= @scene.size }

spec fn Passage.reading(self) -> Reading {
  Reading { first: @first, bytes: if @is_in_scene() { @scene[@at..@end] } else { [] } }
}

// What the plain walk meets in the passage's first `size` bytes.
spec fn Passage.met(self, size: Int) -> [Mark] {
  decreases size

  if size <= 0 { return [] }
  @met(size - 1) + marks.of_byte(@scene, @at + size - 1, @limit, @reading().state(size - 1))
}

spec fn Passage.rest(self, size: Int) -> [Mark] {
  marks.in_text(@scene, @at + size, @limit, @reading().state(size))
}

proof fn text_can_be_cut(passage: Passage, size: Int) {
  require passage.is_in_scene(), 0 <= size <= passage.end - passage.at
  decreases size
  claim passage.rest(0) == passage.met(size) + passage.rest(size)
  claim are_by(passage.met(size), passage.at + size)

  if size > 0 { text_can_be_cut(passage, size - 1) }
}

spec fn Passage.paths_among(self, starts: [Int]) -> [Mark] {
  decreases starts.size

  start = starts.last() else return []
  @paths_among(starts[..starts.size - 1])
    + marks.of_quoted(@scene, @at + start, @at + @reading().string_end(start))
}

proof fn string_ends_alike(passage: Passage, start: Int) {
  spec reading = passage.reading()

  require passage.is_in_scene(), 0 <= start, reading.string_end(start) < reading.bytes.size
  decreases passage.end - passage.at - start

  claim text.string_end(passage.scene, passage.at + start, passage.limit, reading.state(start))
    == passage.at + reading.string_end(start)

  if reading.state(start + 1).in_string { string_ends_alike(passage, start + 1) }
}

proof fn candidates_have_every_path(passage: Passage, size: Int) {
  spec reading = passage.reading()

  require passage.is_in_scene(), 0 <= size <= reading.bytes.size
  require every i in 0..size { not reading.is_unclosed(i) }
  require passage.at + size < passage.limit or not reading.state(size).in_string
  require every start in quoted.candidate_starts(reading, size) {
    reading.string_end(start) < reading.bytes.size
  }

  decreases size

  claim passage.met(size) == passage.paths_among(quoted.candidate_starts(reading, size))

  if size > 0 {
    candidates_have_every_path(passage, size - 1)
    if quoted.is_candidate(reading, size - 1) {
      string_ends_alike(passage, size)
    } else if reading.opens(size - 1) {}
  }
}

// A string can't end with a backslash that would have escaped its closing quote.
proof fn string_ends_unescaped(reading: Reading, start: Int, at: Int) {
  spec end = reading.string_end(at)

  require 0 <= start <= at,
    end < reading.bytes.size,
    not reading.is_unclosed(end),
    reading.state(at).in_string
  require text.is_escaped(reading.bytes[start..end], at - start) == reading.state(at).is_escaping
  decreases reading.bytes.size - at

  claim not text.is_escaped(reading.bytes[start..end], end - start)

  if reading.state(at + 1).in_string { string_ends_unescaped(reading, start, at + 1) }
}

// What the piece's walk has seen, and what the plain walk meets from `at` on, make up the whole.
spec fn Piece.is_walked_to(self, at: Int, context: Context, seen: [Mark]) -> Bool {
  if @is_sound() {
    context.scene == @scene()
      and context.file_size == @context.file_size
      and at <= context.limit()
      and seen + context.remaining(at) == @context.remaining(max(@start, @context.opaque_end))
      and are_by(seen, @start + @bytes.size)
      and marks.are_undamaged(seen)
  }
}

spec fn Splitter.remaining(self) -> [Mark] { @context.remaining(max(@at, @context.opaque_end)) }

spec fn Splitter.is_by_end_of(self, piece: Piece) -> Bool {
  @scene() == piece.scene() and @context.file_size == piece.context.file_size and @at <= piece.end()
}

// Partway through a piece, the splitter may have passed marks that are a little ahead of it.
spec fn Splitter.is_within(self, piece: Piece) -> Bool {
  piece.has_scene_bytes()
    and @is_on_track()
    and are_by(@passed, max(@at, min(@context.opaque_end, piece.end())))
}

spec fn Splitter.can_step(self, piece: Piece) -> Bool {
  @is_by_end_of(piece) and @context.opaque_end <= @at < piece.end() and @context.limit() != @at
}

spec fn Splitter.has_gone_on_from(self, earlier: Splitter) -> Bool {
  if @at == earlier.at {
    self == earlier
  } else {
    earlier.at < @at and earlier.passed.is_prefix_of(@passed)
  }
}

// It's the same context, but may lack the chunks around one that goes on past `end`.
spec fn Context.is_inner_part_of(self, whole: Context, end: Int) -> Bool {
  left_out = whole.ends.size - @ends.size
  left_out >= 0
    and @ends == whole.ends[left_out..]
    and (left_out == 0 or (@ends.size > 0 and @ends[0] > end))
    and (@file_size, @kind, @opaque_end, @scanner)
      == (whole.file_size, whole.kind, whole.opaque_end, whole.scanner)
    and @scene == whole.scene
}

spec fn Piece.is_next_of(self, splitter: Splitter) -> Bool {
  @start == splitter.at and @context.is_inner_part_of(splitter.context, @end())
}

proof fn outer_chunks_are_not_reached(
  scene: [u8],
  met: [Mark],
  ends: [Size],
  left_out: Int,
  end: Int,
) {
  require 0 <= left_out < ends.size, ends[left_out] > end
  decreases ends.size
  claim up_to(met + from_ends(scene, ends[left_out..]), end)
    == up_to(met + from_ends(scene, ends), end)

  last = ends.size - 1
  if left_out == last {
    up_to_of_join(met, from_ends(scene, ends), end)
  } else {
    more = met + [Mark.chunk_end(ends[last])] + marks.in_chunks(scene, ends[last], ends[last - 1])
    outer_chunks_are_not_reached(scene, more, ends[..last], left_out, end)
  }
}

proof fn piece_has_passed_marks(before: Splitter, after: Splitter, piece: Piece) {
  spec is_sound = before.is_at_cut()
    and after.is_at_cut()
    and after.has_gone_on_from(before)
    and after.scene() == before.scene()
    and piece.is_next_of(before)
    and piece.end() == after.at
  claim if is_sound { after.passed == before.passed + piece.marks() }

  if is_sound {
    met = after.passed[before.passed.size..]
    piece_is_done(after.context, max(after.at, after.context.opaque_end), met, after.at)
    left_out = before.context.ends.size - piece.context.ends.size
    if left_out > 0 {
      rest = before.context.rest_of_chunk(max(before.at, before.context.opaque_end))
      outer_chunks_are_not_reached(before.scene(), rest, before.context.ends, left_out, after.at)
    }
  }
}
