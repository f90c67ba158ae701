// Splits a scene into pieces. It passes over any chunk that's wholly in one, and leaves what's in
// that to be checked by the walk.
part of scene

// Small enough to stay in the processor's cache, and large enough that system calls cost little.
pub const default_piece_size = 256 * 1024

pub type Splitter {
  pub readonly at: Size = 0,
  context: Context,
  piece_size: Size,
  pub readonly passed: Seen = proof_only([]),  // What the plain walk meets in the pieces so far.
}

pub spec fn Splitter.scene(self) -> [u8] { @context.scene }

// The context is the plain walk's own at this point, so a walk that goes on from it meets the rest.
pub spec fn Splitter.is_on_track(self) -> Bool {
  @context.file_size == @scene().size
    and max(@at, @context.opaque_end) <= @context.limit()
    and @passed + @remaining() == marks.of_scene(@scene())
}

// It's also between two pieces, with every chunk that ends there closed.
pub spec fn Splitter.is_at_cut(self) -> Bool {
  @is_on_track() and are_by(@passed, @at) and (@context.ends.is_empty() or @at < @context.limit())
}

pub spec fn Splitter.has_passed(self, seen: [Mark]) -> Bool {
  @is_at_cut() and @passed == seen and marks.are_undamaged(seen) and marks.is_one_chunk(@scene())
}

pub fn Splitter.new(
  file: io.File,
  piece_size: Size = default_piece_size,
  scene: Contents = any_contents(),
) -> Splitter {
  claim if succeeds {
    result.scene() == scene and result.at == 0 and result.passed == []
  }

  claim if succeeds and io.holds(file.name, scene) {
    result.is_at_cut() and marks.is_one_chunk(scene)
  }

  file_size = file.size()
  splitter = Splitter {
    context: Context { ends: [], file_size, scene },
    piece_size: max(piece_size, 1),
  }

  first = splitter.read(file, header_size, [])
  if not first.bytes.starts_with("SCN1") { fail Damaged { at: 0, problem: :not_a_scene } }
  end = first.read_header(0, file_size).end
  if end < file_size { fail Damaged { at: end, problem: :trailing_bytes } }
  splitter
}

// Bytes of a scene that hold no path, and no chunk's start or end.
pub data Gap { start: Size, size: Size, scene: Contents }

// Passes over the next piece without reading it, if it's known to be a gap.
pub fn Splitter.pass_gap(edit self) -> Gap? {
  claim self == Splitter { ..old self, at: @at } and if (old self).is_at_cut() { @is_at_cut() }
  claim if result is some(gap) {
    gap.scene == @scene() and gap.start == old @at and gap.start + gap.size == @at
  } else {
    @at == old @at
  }

  gap = Gap { start: @at, size: @piece_size, scene: @context.scene }
  if gap.start + gap.size >= @context.opaque_end { return none }
  @at += gap.size
  gap
}

pub fn Gap.read(self, file: io.File, take buffer: List<u8>) -> List<u8> {
  claim if succeeds { is_read(file, @scene, @start, @size, result) }

  read_exactly(file, @start, @size, buffer, @scene)
}

// Reads the next piece into `buffer`, whose contents don't matter.
pub fn Splitter.next(edit self, file: io.File, take buffer: List<u8>) -> Piece? {
  spec is_sound = (old self).is_at_cut()
  claim @scene() == (old self).scene()

  // Wherever the pieces end, each mark of the plain walk is in just one of them, in order.
  claim if succeeds and is_sound and io.holds(file.name, @scene()) {
    @is_at_cut() and match result {
      some(piece) => piece.is_sound()
        and piece.scene() == @scene()
        and piece.start == old @at
        and piece.end() == @at
        and @passed == old @passed + piece.marks()
      none => self == old self and @at == @scene().size and @passed == marks.of_scene(@scene())
    }
  }

  if @at == @context.file_size { return none }
  var piece = @read(file, @piece_size, buffer)
  loop {
    invariant if is_sound and io.holds(file.name, @scene()) {
      piece.is_next_of(old self)
        and @at == old @at
        and @is_within(piece)
        and @has_gone_on_from(old self)
    }

    // Damage is only reported at the start of a piece, so that a walk finds any that's earlier.
    @advance(piece) catch damage {
      if @at == piece.start { fail damage }
    }

    if @at > piece.start { break }

    // Doubling keeps the time linear when a path is longer than a piece.
    size = 2 * piece.bytes.size
    piece = @read(file, size, piece.into_bytes())
  }

  piece.bytes.truncate(@at - piece.start)
  proof piece_has_passed_marks(old self, self, piece)
  piece
}

fn Splitter.read(self, file: io.File, most: Size, take buffer: List<u8>) -> Piece {
  claim if succeeds { result.is_next_of(self) }
  claim if succeeds and io.holds(file.name, @scene()) and @context.file_size == @scene().size {
    result.has_scene_bytes()
  }

  bytes = read_exactly(file, @at, min(most, @context.file_size - @at), buffer, @context.scene)
  Piece { start: @at, context: @context.as_far_as(@at + bytes.size), bytes }
}

pub spec fn is_read(file: io.File, scene: [u8], at: Int, size: Int, bytes: [u8]) -> Bool {
  bytes.size == size
    and if io.holds(file.name, scene) and 0 <= at and at + size <= scene.size {
      bytes == scene[at..at + size]
    }
}

fn read_exactly(
  file: io.File,
  at: Size,
  size: Size,
  take buffer: List<u8>,
  scene: Contents,
) -> List<u8> {
  claim if succeeds { is_read(file, scene, at, size, result) }

  var bytes = buffer
  bytes.truncate(size)
  bytes.grow_to(size, 0)
  if file.read_at(at, edit bytes) < size { fail file.error(:changed) }
  bytes
}

// Leaves out the outer chunks that a walk won't return to by `end`, since there may be millions.
fn Context.as_far_as(self, end: Size) -> Context {
  claim result.is_inner_part_of(self, end)

  still_open = @ends.partition_point(chunk_end => chunk_end > end)
  Context {
    ends: @ends[max(still_open - 1, 0)..],
    file_size: @file_size,
    kind: @kind,
    opaque_end: @opaque_end,
    scanner: @scanner,
    scene: @scene,
  }
}

// Moves on to where the piece can end.
fn Splitter.advance(edit self, piece: Piece) {
  proved require @is_by_end_of(piece)
  spec is_sound = (old self).is_at_cut() and piece.has_scene_bytes()
  claim @is_by_end_of(piece)
  claim if is_sound and (succeeds or @at != piece.start) {
    @is_at_cut() and @has_gone_on_from(old self)
  }

  loop {
    invariant if is_sound { @is_within(piece) and @has_gone_on_from(old self) }

    @at = max(@at, min(@context.opaque_end, piece.end()))
    while @context.close_chunk(@at) { @passed = proof_only(@passed + [Mark.chunk_end(@at)]) }

    if @at == piece.end() { return }

    before = @at
    if @context.limit() <= piece.end() {
      @pass_rest_of_chunk(piece)
    } else if @context.kind is :strings {
      @pass_string(piece)
    } else if @context.kind is :text {
      @pass_text(piece)
      return
    } else {
      @pass_or_enter_chunk(piece)
    }

    if @at == before { return }
  }
}

fn Splitter.pass_rest_of_chunk(edit self, piece: Piece) {
  proved require @can_step(piece) and @context.limit() <= piece.end()
  claim @is_by_end_of(piece)
  claim if (old self).is_within(piece) {
    @is_within(piece) and @has_gone_on_from(old self) and @at > old @at
  }

  proof rest_is_inside(@context, @at)
  @passed = proof_only(@passed + @context.rest_of_chunk(@at))
  @at = @context.limit()
}

fn Splitter.pass_or_enter_chunk(edit self, piece: Piece) {
  proved require @can_step(piece) and @context.kind is :group
  claim @is_by_end_of(piece) and if fails or @at == old @at { self == old self }
  claim if (old self).is_within(piece) { @is_within(piece) and @has_gone_on_from(old self) }

  if @at + header_size > piece.end() { return }
  chunk = piece.read_header(@at, @context.limit())
  @at = chunk.start
  if chunk.kind is :opaque or chunk.end <= piece.end() {
    @context.opaque_end = chunk.end
    proof chunk_marks_are_inside(@scene(), old @at, @context.limit())
    @passed = proof_only(@passed + marks.in_chunk(@scene(), old @at, chunk.end))
  } else {
    @context.open_chunk(chunk)
    @passed = proof_only(@passed + [Mark.chunk_start(old @at + tag_size, chunk.end - chunk.start)])
  }
}

fn Splitter.pass_string(edit self, piece: Piece) {
  proved require @can_step(piece) and @context.kind is :strings
  claim @is_by_end_of(piece) and if fails or @at == old @at { self == old self }
  claim if (old self).is_within(piece) { @is_within(piece) and @has_gone_on_from(old self) }

  start = @at + string_length_size
  if start + paths.max_root_size > piece.end() { return }
  end = piece.read_string_end(@at, @context.limit())
  if end <= piece.end() or piece.rules_out_root(start) {
    (@at, @context.opaque_end) = (start, end)

    @passed = proof_only(@passed + marks.of_stored(@scene(), start, end))
  }
}

// No string or comment goes on past its line, so only a line that fills a piece has to be scanned.
fn Splitter.pass_text(edit self, piece: Piece) {
  proved require @can_step(piece) and @context.kind is :text and piece.end() < @context.limit()
  claim @is_by_end_of(piece) and if fails { @at == piece.start }
  claim if succeeds and (old self).is_within(piece) { @is_at_cut() and @has_gone_on_from(old self) }

  spec passage = Passage {
    scene: @scene(),
    at: @at,
    end: piece.end(),
    limit: @context.limit(),
    first: @context.scanner.state(),
  }

  if piece.slice(@at, piece.end()).find_last('\n') is some(newline) {
    @at += newline + 1
    @context.scanner = quoted.Scanner()
  } else if @at == piece.start {
    var candidates = List<quoted.Span>()
    @at = piece.scan_text(@at, piece.end(), edit @context.scanner, edit candidates)
  }

  proof if (old self).is_within(piece) { text_can_be_cut(passage, @at - old @at) }

  @passed = proof_only(@passed + passage.met(@at - old @at))
}
