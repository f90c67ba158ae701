// Ties the rewriter's state to a draft of the scene.
part of rewrite

spec fn as_open(chunks: [OpenChunk]) -> [Open] {
  chunks.map(chunk => Open { length_at: chunk.length_at, length: chunk.length })
}

// The piece, followed by the scene from `end` on.
spec fn MovedPiece.draft(self, scene_bytes: [u8], end: Int) -> Draft {
  Draft {
    bytes: @bytes + scene_bytes[end.clamp(0, scene_bytes.size)..],
    opened: as_open(@opened),
    closed: @closed.map(at => Int(at)),
  }
}

spec fn Rewriter.draft(self, scene_bytes: [u8]) -> Draft { @moved.draft(scene_bytes, @copied_to) }

spec fn Rewriter.is_in(self, piece: Piece) -> Bool {
  piece.start <= @copied_to <= piece.end()
    and if @copied_to == piece.start { @moved.bytes.is_empty() }
}

spec fn Rewriter.has_taken(self, before: Rewriter, move: Move, mark: Mark) -> Bool {
  @draft(move.scene) == move.after_mark(before.draft(move.scene), mark)
}

// It's what the scene's bytes from `start` to `end` become, by the marks that are met there.
spec fn MovedPiece.is_move_of(self, move: Move, start: Int, end: Int, met: [Mark]) -> Bool {
  0 <= start <= end <= move.scene.size
    and @draft(move.scene, end) == move.after(Draft { bytes: move.scene[start..] }, met)
    and marks.are_undamaged(met)
    and move.has_room_for(met)
}
