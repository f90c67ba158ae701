// What the moved scene has to be. Each chunk is built again from the inside out, so its length is
// its new body's size, and geometry is copied as it is.
part proofs/rebuilt

import ./draft { Draft, Move, Open, le32, le64 }
import ./marks { Mark, are_undamaged, has_tag }
import ./places
import ./text { State }

pub spec fn scene(move: Move) -> [u8] { chunks(move, 0, move.scene.size) }

spec fn chunks(move: Move, at: Int, limit: Int) -> [u8] {
  decreases (limit - at, 1)

  end = marks.chunk_end(move.scene, at, limit) else return []
  if marks.is_geometry(move.scene, at) { return move.scene[at..end] + chunks(move, end, limit) }
  body = body_of(move, at, end)
  move.scene[at..at + 4] + le64(body.size) + body + chunks(move, end, limit)
}

spec fn body_of(move: Move, at: Int, end: Int) -> [u8] {
  require at + 12 <= end
  decreases (end - at, 0)

  if marks.is_group(move.scene, at) { return chunks(move, at + 12, end) }
  if has_tag(move.scene, at, "STRS") { return strings(move, at + 12, end) }
  lines(move, at + 12, end, State {})
}

spec fn strings(move: Move, at: Int, limit: Int) -> [u8] {
  decreases limit - at

  end = marks.stored_end(move.scene, at, limit) else return []
  string = move.scene[at + 4..end]
  if places.is_path(string) and move.destination(string) is some(moved) {
    le32(moved.size) + moved + strings(move, end, limit)
  } else {
    move.scene[at..end] + strings(move, end, limit)
  }
}

spec fn lines(move: Move, at: Int, limit: Int, state: State) -> [u8] {
  decreases limit - at

  if not (0 <= at < limit <= move.scene.size) { return [] }
  if marks.of_byte(move.scene, at, limit, state) is [:quoted_path(_, end, path)]
      and move.destination(path) is some(moved) {
    ['"'] + text.escaped(moved) + lines(move, end, limit, State { in_string: true })
  } else {
    [move.scene[at]] + lines(move, at + 1, limit, state.after(move.scene[at]))
  }
}
