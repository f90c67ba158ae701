// Ties the rewriter's state to a draft of the scene.
part of rewrite

spec fn as_open(chunks: [OpenChunk]) -> [Open] {
  chunks.map(chunk => Open { length_at: chunk.length_at, length: chunk.length })
}

// The piece, followed by the scene from `end` on.
spec fn MovedPiece.draft(self, scene_bytes: [u8], end: Int) -> Draft {
  Draft {
    bytes: @bytes + scene_bytes[end.clamp(0, scene_bytes.size)..],
    opened: as_open(@opened),
    closed: @closed.map(at => Int(at)),
  }
}

spec fn Rewriter.draft(self, scene_bytes: [u8]) -> Draft { @moved.draft(scene_bytes, @copied_to) }

spec fn Rewriter.is_in(self, piece: Piece) -> Bool {
  piece.start <= @copied_to <= piece.end()
    and if @copied_to == piece.start { @moved.bytes.is_empty() }
}

spec fn Rewriter.has_taken(self, before: Rewriter, move: Move, mark: Mark) -> Bool {
  @draft(move.scene) == move.after_mark(before.draft(move.scene), mark)
}

// It's what the scene's bytes from `start` to `end` become, by the marks that are met there.
spec fn MovedPiece.is_move_of(self, move: Move, start: Int, end: Int, met: [Mark]) -> Bool {
  0 <= start <= end <= move.scene.size
    and @draft(move.scene, end) == move.after(Draft { bytes: move.scene[start..] }, met)
    and marks.are_undamaged(met)
    and move.has_room_for(met)
}

spec fn Joiner.draft(self) -> Draft {
  Draft { bytes: @out.written + @held, opened: as_open(@open_chunks) }
}

// With the scene from `at` on, it's what the whole scene becomes by these marks.
spec fn Joiner.is_move_of(self, move: Move, at: Int, met: [Mark]) -> Bool {
  0 <= at <= move.scene.size
    and move.has_room_for(met)
    and @draft().holds_its_lengths()
    and @draft().joined(Draft { bytes: move.scene[at..] })
      == move.after(Draft { bytes: move.scene }, met)
}

spec fn Joiner.has_added(self, before: Joiner, piece: MovedPiece) -> Bool {
  piece.closed.size <= before.open_chunks.size
    and piece.draft([], 0).holds_its_lengths()
    and @draft() == before.draft().joined(piece.draft([], 0))
}

spec fn Job.marks(self) -> [Mark] {
  if self is :rewrite(piece) { piece.marks() } else { [] }
}

proof fn piece_is_joined(
  move: Move,
  before: Joiner,
  after: Joiner,
  piece: MovedPiece,
  start: Int,
  end: Int,
  earlier: [Mark],
  met: [Mark],
) {
  spec is_sound =
    before.is_move_of(move, start, earlier) and piece.is_move_of(move, start, end, met)

  require after.has_added(before, piece)

  claim if is_sound { after.is_move_of(move, end, earlier + met) }

  if is_sound {
    draft.marks_go_in_turn(move, Draft { bytes: move.scene }, earlier, met)
    draft.marks_can_come_before_join(move, before.draft(), move.scene[start..], met)
    prove after.draft().joined(Draft { bytes: move.scene[end..] })
      == before.draft().joined(piece.draft(move.scene, end))
  }
}

spec fn paths_of(uses: Uses, mappings: Mappings) -> [[u8]] {
  uses.paths.map(path => path.joined(mappings.folder_list()))
}

spec fn mapped_at(mark: Mark, mappings: Mappings) -> [[u8]] {
  match mark {
    :stored_path(_, _, path) | :quoted_path(_, _, path) => [mappings.destination(path) else path]
    :chunk_start(_, _) | :chunk_end(_) | :damage(_) => []
  }
}
