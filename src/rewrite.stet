// Writes a copy of a scene with its paths moved, and the lengths around them corrected.
//
// Pieces are read in order, rewritten on all cores, and written in order.
part proofs/rewrite

import cores
import io
import cpu/simd512
import ./assets { AssetList, Assets, Uses }
import ./buffers { Buffers, Spare }
import ./hashing { Hasher }
import ./mappings { TargetFolder, Mappings }
import ./model/draft { Draft, Move, Open }
import ./model/marks { Mark }
import ./model/places
import ./model/rebuilt
import ./model/text
import ./output { Output }
import ./paths { Location }
import ./quoted
import ./relink_table { RelinkTable }
import ./scene { ScenePath, Gap, Piece, Splitter }

const chunk_length_size = 8

// The moved path's length doesn't fit in the four bytes that a stored string has for it.
pub data PathTooLong { at: Size }

// A chunk whose header has been met, and whose end hasn't. The offset is in the moved bytes.
data OpenChunk { length_at: Size, length: Size }

// A piece of the moved scene. The lengths of the chunks that are wholly in it are right.
data MovedPiece {
  bytes: List<u8> = [],
  closed: List<Size> = [],       // Where the chunks from earlier pieces end.
  opened: List<OpenChunk> = [],  // The chunks that go on in later pieces.
}

locked port Used = Assets { add, take_list }

// Returns the paths of the moved scene. Only tests choose the two sizes.
pub fn move_paths(
  file: io.File,
  mappings: Mappings,
  relinks: RelinkTable,
  hasher: Hasher,
  edit out: Output,
  piece_size: Size = scene.default_piece_size,
  max_stored_size: u32 = u32.max_value(),
) -> AssetList {
  with Used = Assets(hasher, mappings.folders()), Spare = Buffers(piece_size) {
    (joiner, _) = cores.fold_stream(
      Splitter(file, piece_size),
      (edit splitter) => next_job(edit splitter, file),
      :in_order,
      Joiner { out: out.take() },
      (take job) => job.run(file, mappings, relinks, hasher, max_stored_size),
      (edit joiner, take moved) => joiner.add(moved),
    )

    out = joiner.finish()
    Used.take_list()
  }
}

// Returns the paths of the scene as the mappings leave them, and writes nothing.
pub fn find_assets(
  file: io.File,
  mappings: Mappings,
  hasher: Hasher,
  piece_size: Size = scene.default_piece_size,
) -> AssetList {
  with Used = Assets(hasher, mappings.folders()), Spare = Buffers(piece_size) {
    _ = cores.fold_stream(
      Splitter(file, piece_size),
      (edit splitter) => {
        while splitter.pass_gap() is not none {}
        splitter.next(file, Spare.get())
      },
      :in_order,  // So that the first damage is what's reported.
      0,
      (take piece) => add_assets(piece, mappings, hasher),
      (edit _, take _) => {},
    )

    Used.take_list()
  }
}

simd fn add_assets(take piece: Piece, mappings: Mappings, hasher: Hasher) {
  // The table of assets is given each of the piece's paths, as the mappings leave it.
  spec mapped_paths = (old piece).marks().flat_map(mark => mapped_at(mark, mappings))
  claim before Used.add(uses) {
    if piece.is_sound() { paths_of(uses, mappings) == mapped_paths }
  }

  claim if succeeds { Used.add called }

  simd512.enable()
  var scratch = Scratch {}, uses = Uses(hasher)
  var seen: scene.Seen = proof_only([])
  piece.walk(edit seen, event => {
    invariant paths_of(uses, mappings) == seen.flat_map(mark => mapped_at(mark, mappings))

    if event is :path(found) { add_asset(found, mappings, edit scratch, edit uses) }
  })

  Used.add(edit uses)
  Spare.put(piece.into_bytes())
}

inline fn add_asset(found: ScenePath, mappings: Mappings, edit scratch: Scratch, edit uses: Uses) {
  proved require places.is_printable(found.path)
  claim paths_of(uses, mappings)
    == paths_of(old uses, mappings) + [mappings.destination(found.path) else found.path]

  edit path = scratch.path
  path.clear()
  add_use(edit uses, found, mappings.move(found.path, edit scratch.location, edit path), path)
}

// `mapped` and `path` are what `Mappings.move` made of the path that was found.
inline fn add_use(edit uses: Uses, found: ScenePath, mapped: TargetFolder?, path: [u8]) {
  if mapped is some(folder) {
    uses.add(folder.number, path[folder.size..], found.start, is_moved: true)
  } else {
    uses.add(0, found.path, found.start, is_moved: false)
  }
}

// Takes the steps of `move_paths` in a plain loop, since a proof can't name a fold's state. An
// `:in_order` fold has this loop's result, so keep the two alike.
pub fn move_paths_in_turn(
  file: io.File,
  mappings: Mappings,
  relinks: RelinkTable,
  hasher: Hasher,
  edit out: Output,
  piece_size: Size,
  contents: scene.Contents = scene.any_contents(),
) -> AssetList {
  require out.size == 0
  spec move = Move { scene: contents, mappings, relinks }

  // Every enclosing length is correct, and nothing else changes but the paths that move.
  claim if succeeds and io.holds(file.name, contents) { out.written == rebuilt.scene(move) }

  // A damaged scene is refused, and so is a path that no longer fits its length.
  claim if succeeds and io.holds(file.name, contents) {
    marks.is_one_chunk(contents)
      and marks.are_undamaged(marks.of_scene(contents))
      and move.has_room_for(marks.of_scene(contents))
  }

  with Used = Assets(hasher, mappings.folders()), Spare = Buffers(piece_size) {
    var splitter = Splitter(file, piece_size, contents), joiner = Joiner { out: out.take() }
    loop {
      invariant splitter.scene() == contents
      invariant if io.holds(file.name, contents) {
        splitter.has_passed(splitter.passed)
          and joiner.is_move_of(move, splitter.at, splitter.passed)
      }

      spec (start, earlier, before) = (splitter.at, splitter.passed, joiner)
      job = next_job(edit splitter, file) else break
      spec met = job.marks()
      moved = job.run(file, mappings, relinks, hasher, u32.max_value())
      spec piece = moved
      joiner.add(moved)
      prove if io.holds(file.name, contents) {
        splitter.passed == earlier + met and piece.is_move_of(move, start, splitter.at, met)
      }

      proof piece_is_joined(move, before, joiner, piece, start, splitter.at, earlier, met)
    }

    proof rebuilt.edits_rebuild_scene(move)
    out = joiner.finish()
    Used.take_list()
  }
}

// Only one core at a time can split the scene, so it leaves gaps to be read later.
type Job = rewrite(Piece) | copy_gap(Gap)

fn next_job(edit splitter: Splitter, file: io.File) -> Job? {
  if splitter.pass_gap() is some(gap) { return :copy_gap(gap) }
  :rewrite(try splitter.next(file, Spare.get()))
}

inline fn Job.run(
  take self,
  file: io.File,
  mappings: Mappings,
  relinks: RelinkTable,
  hasher: Hasher,
  max_stored_size: u32,
) -> MovedPiece {
  match take self {
    :copy_gap(gap) => MovedPiece { bytes: gap.read(file, Spare.get()) }
    :rewrite(piece) => move_piece(piece, mappings, relinks, hasher, max_stored_size)
  }
}

// The copy trails the walk. It only catches up at a path that moves, so everything between two of
// those is copied in one run, however many chunks it has.
type Rewriter { moved: MovedPiece, copied_to: Size, max_stored_size: u32 }

simd fn move_piece(
  take piece: Piece,
  mappings: Mappings,
  relinks: RelinkTable,
  hasher: Hasher,
  max_stored_size: u32,
) -> MovedPiece {
  spec move = Move { scene: (old piece).scene(), mappings, relinks }
  claim if succeeds and piece.is_sound() {
    result.is_move_of(move, piece.start, piece.end(), piece.marks())
  }

  // The table of assets is given each of the piece's paths, as the moved scene has it.
  spec moved_paths = (old piece).marks().flat_map(mark => move.assets_at(mark))
  claim before Used.add(uses) {
    if piece.is_sound() { paths_of(uses, mappings) == moved_paths }
  }

  claim if succeeds and piece.is_sound() and moved_paths != [] { Used.add called }

  simd512.enable()
  var rewriter = Rewriter { moved: MovedPiece {}, copied_to: piece.start, max_stored_size }
  var scratch = Scratch {}, uses = Uses(hasher)
  var seen: scene.Seen = proof_only([])
  piece.walk(edit seen, event => {
    invariant rewriter.is_in(piece) and move.has_room_for(seen)
    invariant paths_of(uses, mappings) == seen.flat_map(mark => move.assets_at(mark))
    invariant if piece.is_sound() {
      rewriter.draft(move.scene) == move.after(Draft { bytes: move.scene[piece.start..] }, seen)
    }

    rewriter.add(event, piece, mappings, relinks, edit scratch, edit uses)
  })

  prove rewriter.is_in(piece) and move.has_room_for(seen)
  prove if piece.is_sound() {
    rewriter.draft(move.scene) == move.after(Draft { bytes: move.scene[piece.start..] }, seen)
  }

  prove if piece.is_sound() { seen == piece.marks() and marks.are_undamaged(seen) }
  if uses.count() > 0 { Used.add(edit uses) }
  rewriter.finish(piece)
}

data Scratch { location: Location = Location(), path: List<u8> = [] }

inline fn Rewriter.add(
  edit self,
  event: scene.Event,
  piece: Piece,
  mappings: Mappings,
  relinks: RelinkTable,
  edit scratch: Scratch,
  edit uses: Uses,
) {
  spec move = Move { scene: piece.scene(), mappings, relinks }
  spec is_sound = (old self).is_in(piece)
  proved require if event is :path(found) { places.is_printable(found.path) }
  claim if succeeds {
    paths_of(uses, mappings) == paths_of(old uses, mappings) + move.assets_at(event.mark())
  }

  claim if succeeds and is_sound { @is_in(piece) and move.has_room_for([event.mark()]) }
  claim if succeeds and is_sound and piece.has_scene_bytes() {
    @has_taken(old self, move, event.mark())
  }

  match event {
    :chunk_start(length_at, length) => @start_chunk(length_at, length)
    :chunk_end(at) => @end_chunk(at)
    :path(found) => {
      edit path = scratch.path
      path.clear()
      mapped = mappings.move(found.path, edit scratch.location, edit path)
      if relinks.get(if mapped is none { found.path } else { path }) is some(winner) {
        @replace(piece, found, winner)
        uses.add(0, winner, found.start, is_moved: mapped is not none)
      } else {
        if mapped is not none { @replace(piece, found, path) }
        add_use(edit uses, found, mapped, path)
      }
    }
  }
}

// Where a byte of the scene that's yet to be copied will be in the moved piece.
inline fn Rewriter.moved_offset(self, at: Size) -> Size { @moved.bytes.size + at - @copied_to }

inline fn Rewriter.start_chunk(edit self, length_at: Size, length: Size) {
  @moved.opened.push(OpenChunk { length_at: @moved_offset(length_at), length })
}

inline fn Rewriter.end_chunk(edit self, at: Size) {
  end = @moved_offset(at)
  chunk = @moved.opened.pop() else return @moved.closed.push(end)

  // A chunk can only have changed at a path, so its header has been copied by now.
  if chunk.new_length(end) is some(length) {
    store_length(edit @moved.bytes, chunk.length_at, length)
  }
}

inline fn store_length(edit bytes: [u8], at: Size, length: u64) {
  claim at + chunk_length_size <= bytes.size
    and bytes == draft.spliced(old bytes, at, at + chunk_length_size, draft.le64(Int(length)))

  bytes.store_le64(at, length)
}

// Returns none if the chunk's length hasn't changed.
inline fn OpenChunk.new_length(self, end: Size) -> u64? {
  length = end - @length_at - chunk_length_size
  if length == @length { none } else { u64(length) }
}

inline fn Rewriter.replace(edit self, piece: Piece, found: ScenePath, path: [u8]) {
  require found.start < found.end <= piece.end()
  spec is_sound = (old self).is_in(piece)
  spec from = if found.form is :quoted {
    Int(found.start)
  } else {
    found.start - scene.string_length_size
  }

  spec stored = if found.form is :quoted {
    text.escaped(path)
  } else {
    draft.le32(path.size) + path
  }

  claim fails == (found.form is :length_prefixed and path.size > old @max_stored_size)
  claim if succeeds and is_sound {
    old @copied_to <= from
      and @copied_to == found.end
      and @moved.bytes == old @moved.bytes + piece.slice(old @copied_to, from) + stored
  }

  claim @moved.opened == old @moved.opened and @moved.closed == old @moved.closed

  edit bytes = @moved.bytes
  if @copied_to == piece.start {
    bytes = Spare.get()
    bytes.clear()
  }

  match found.form {
    :quoted => {
      bytes.extend(piece.slice(@copied_to, found.start))
      quoted.escape(path, edit bytes)
    }
    :length_prefixed => {
      if path.size > @max_stored_size { fail PathTooLong { at: found.start } }
      bytes.extend(piece.slice(@copied_to, found.start - scene.string_length_size))
      bytes.put_le32(u32(path.size))
      bytes.extend(path)
    }
  }

  @copied_to = found.end
}

fn Rewriter.finish(take self, take piece: Piece) -> MovedPiece {
  claim if @is_in(piece) and piece.has_scene_bytes() {
    result.draft(piece.scene(), piece.end()) == @draft(piece.scene())
  }

  var moved = take @moved
  if @copied_to == piece.start {
    moved.bytes = piece.into_bytes()
  } else {
    moved.bytes.extend(piece.slice(@copied_to, piece.end()))
    Spare.put(piece.into_bytes())
  }

  moved
}

// Writes the pieces, and corrects the lengths of the chunks that span several. It holds back the
// latest piece, since most of those end in the next, and can then be corrected in memory.
type Joiner { out: Output, held: List<u8> = [], open_chunks: List<OpenChunk> = [] }

fn Joiner.add(edit self, take piece: MovedPiece) {
  require every chunk in piece.opened { chunk.length_at + chunk_length_size <= piece.bytes.size }
  claim if succeeds { @has_added(old self, piece) }

  start = @out.size + @held.size
  spec ends = piece.draft([], 0).closed
  for i, end in piece.closed {
    invariant i <= old @open_chunks.size
      and @open_chunks == (old @open_chunks)[..old @open_chunks.size - i]
    invariant @out.written + @held == (old self).draft().closing(ends[..i])

    chunk = @open_chunks.pop() else panic("a chunk starts before it ends")
    @correct_length(chunk, start + end)
  }

  spec still_open = @open_chunks
  for i, chunk in piece.opened {
    invariant as_open(@open_chunks)
      == as_open(still_open)
        + as_open(piece.opened[..i]).map(open => Open { ..open, length_at: start + open.length_at })

    @open_chunks.push(OpenChunk { ..chunk, length_at: start + chunk.length_at })
  }

  @out.add(@held)
  Spare.put(replace(edit @held, take piece.bytes))
}

inline fn Joiner.correct_length(edit self, chunk: OpenChunk, end: Size) {
  claim @open_chunks == old @open_chunks
  claim if succeeds {
    @out.written + @held == draft.corrected(
      old @out.written + old @held,
      Open { length_at: chunk.length_at, length: chunk.length },
      end,
    )
  }

  length = chunk.new_length(end) else return
  if chunk.length_at >= @out.size {
    store_length(edit @held, chunk.length_at - @out.size, length)
  } else {
    @out.rewrite(chunk.length_at, length.le_bytes())
  }
}

fn Joiner.finish(take self) -> Output {
  claim if succeeds { result.written == @draft().bytes }

  var out = take @out
  out.add(@held)
  out
}
