// Splits a scene into pieces. It passes over any chunk that's wholly in one, and leaves what's in
// that to be checked by the walk.
part of scene

// Small enough to stay in the processor's cache, and large enough that system calls cost little.
pub const default_piece_size = 256 * 1024

pub type Splitter { at: Size = 0, context: Context, piece_size: Size }

pub fn Splitter.new(
  file: io.File,
  piece_size: Size = default_piece_size,
  scene: Contents = any_contents(),
) -> Splitter {
  file_size = file.size()
  splitter = Splitter {
    context: Context { ends: [], file_size, scene },
    piece_size: max(piece_size, 1),
  }

  first = splitter.read(file, header_size, [])
  if not first.bytes.starts_with("SCN1") { fail Damaged { at: 0, problem: :not_a_scene } }
  end = first.read_header(0, file_size).end
  if end < file_size { fail Damaged { at: end, problem: :trailing_bytes } }
  splitter
}

// Bytes of a scene that hold no path, and no chunk's start or end.
pub data Gap { start: Size, size: Size }

// Passes over the next piece without reading it, if it's known to be a gap.
pub fn Splitter.pass_gap(edit self) -> Gap? {
  gap = Gap { start: @at, size: @piece_size }
  if gap.start + gap.size >= @context.opaque_end { return none }
  @at += gap.size
  gap
}

pub fn Gap.read(self, file: io.File, take buffer: List<u8>) -> List<u8> {
  read_exactly(file, @start, @size, buffer)
}

// Reads the next piece into `buffer`, whose contents don't matter.
pub fn Splitter.next(edit self, file: io.File, take buffer: List<u8>) -> Piece? {
  if @at == @context.file_size { return none }
  var piece = @read(file, @piece_size, buffer)
  loop {
    // Damage is only reported at the start of a piece, so that a walk finds any that's earlier.
    @advance(piece) catch damage {
      if @at == piece.start { fail damage }
    }

    if @at > piece.start { break }

    // Doubling keeps the time linear when a path is longer than a piece.
    size = 2 * piece.bytes.size
    piece = @read(file, size, piece.into_bytes())
  }

  piece.bytes.truncate(@at - piece.start)
  piece
}

fn Splitter.read(self, file: io.File, most: Size, take buffer: List<u8>) -> Piece {
  bytes = read_exactly(file, @at, min(most, @context.file_size - @at), buffer)
  Piece { start: @at, context: @context.as_far_as(@at + bytes.size), bytes }
}

fn read_exactly(file: io.File, at: Size, size: Size, take buffer: List<u8>) -> List<u8> {
  var bytes = buffer
  bytes.truncate(size)
  bytes.grow_to(size, 0)
  if file.read_at(at, edit bytes) < size { fail file.error(:changed) }
  bytes
}

// Leaves out the outer chunks that a walk won't return to by `end`, since there may be millions.
fn Context.as_far_as(self, end: Size) -> Context {
  still_open = @ends.partition_point(chunk_end => chunk_end > end)
  Context {
    ends: @ends[max(still_open - 1, 0)..],
    file_size: @file_size,
    kind: @kind,
    opaque_end: @opaque_end,
    scanner: @scanner,
    scene: @scene,
  }
}

// Moves on to where the piece can end.
fn Splitter.advance(edit self, piece: Piece) {
  loop {
    @at = max(@at, min(@context.opaque_end, piece.end()))
    while @context.close_chunk(@at) {}
    if @at == piece.end() { return }

    before = @at
    if @context.limit() <= piece.end() {
      @at = @context.limit()
    } else if @context.kind is :strings {
      @pass_string(piece)
    } else if @context.kind is :text {
      @pass_text(piece)
      return
    } else {
      @pass_or_enter_chunk(piece)
    }

    if @at == before { return }
  }
}

fn Splitter.pass_or_enter_chunk(edit self, piece: Piece) {
  if @at + header_size > piece.end() { return }
  chunk = piece.read_header(@at, @context.limit())
  @at = chunk.start
  if chunk.kind is :opaque or chunk.end <= piece.end() {
    @context.opaque_end = chunk.end
  } else {
    @context.open_chunk(chunk)
  }
}

fn Splitter.pass_string(edit self, piece: Piece) {
  start = @at + string_length_size
  if start + paths.max_root_size > piece.end() { return }
  end = piece.read_string_end(@at, @context.limit())
  if end <= piece.end() or piece.rules_out_root(start) { (@at, @context.opaque_end) = (start, end) }
}

// No string or comment goes on past its line, so only a line that fills a piece has to be scanned.
fn Splitter.pass_text(edit self, piece: Piece) {
  if piece.slice(@at, piece.end()).find_last('\n') is some(newline) {
    @at += newline + 1
    @context.scanner = quoted.Scanner()
  } else if @at == piece.start {
    var candidates = List<quoted.Span>()
    @at = piece.scan_text(@at, piece.end(), edit @context.scanner, edit candidates)
  }
}
