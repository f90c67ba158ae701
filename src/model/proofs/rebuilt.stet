// Editing a scene a mark at a time comes to the same as building it again.
part of rebuilt

// A draft whose edits so far have turned the scene's first `at` bytes into `done`.
spec fn draft_at(move: Move, done: [u8], at: Int, opened: [Open]) -> Draft {
  Draft { bytes: done + move.scene[at.clamp(0, move.scene.size)..], opened }
}

proof fn strings_are_rebuilt(move: Move, done: [u8], at: Int, limit: Int, opened: [Open]) {
  spec met = marks.in_strings(move.scene, at, limit)

  require 0 <= at <= limit <= move.scene.size, are_undamaged(met)
  decreases limit - at

  claim move.after(draft_at(move, done, at, opened), met)
    == draft_at(move, done + strings(move, at, limit), limit, opened)

  if marks.stored_end(move.scene, at, limit) is some(end) {
    (first, rest) =
      (marks.of_stored(move.scene, at + 4, end), marks.in_strings(move.scene, end, limit))
    string = move.scene[at + 4..end]
    stored = if places.is_path(string) and move.destination(string) is some(moved) {
      le32(moved.size) + moved
    } else {
      move.scene[at..end]
    }

    prove move.after(draft_at(move, done, at, opened), first)
      == draft_at(move, done + stored, end, opened)
    strings_are_rebuilt(move, done + stored, end, limit, opened)
    draft.marks_go_in_turn(move, draft_at(move, done, at, opened), first, rest)
  }
}

proof fn string_has_no_marks(bytes: [u8], at: Int, limit: Int, state: State) {
  spec end = text.string_end(bytes, at, limit, state)

  require 0 <= at < limit <= bytes.size, state.in_string, not state.in_comment
  require are_undamaged(marks.in_text(bytes, at, limit, state))
  decreases limit - at

  claim marks.in_text(bytes, at, limit, state)
    == marks.in_text(bytes, end, limit, State { in_string: true })

  if state.after(bytes[at]).in_string {
    string_has_no_marks(bytes, at + 1, limit, state.after(bytes[at]))
  }
}

proof fn lines_are_rebuilt(
  move: Move,
  done: [u8],
  at: Int,
  limit: Int,
  state: State,
  opened: [Open],
) {
  spec met = marks.in_text(move.scene, at, limit, state)

  require 0 <= at <= limit <= move.scene.size, are_undamaged(met)
  decreases limit - at

  claim move.after(draft_at(move, done, at, opened), met)
    == draft_at(move, done + lines(move, at, limit, state), limit, opened)

  if at < limit {
    next = state.after(move.scene[at])
    (first, rest) =
      (marks.of_byte(move.scene, at, limit, state), marks.in_text(move.scene, at + 1, limit, next))
    draft.marks_go_in_turn(move, draft_at(move, done, at, opened), first, rest)
    if first is [:quoted_path(_, end, path)] and move.destination(path) is some(moved) {
      more = done + ['"'] + text.escaped(moved)
      string_has_no_marks(move.scene, at + 1, limit, next)
      prove move.after(draft_at(move, done, at, opened), first) == draft_at(move, more, end, opened)
      lines_are_rebuilt(move, more, end, limit, State { in_string: true }, opened)
    } else {
      more = done + [move.scene[at]]
      prove move.after(draft_at(move, done, at, opened), first)
        == draft_at(move, more, at + 1, opened)
      lines_are_rebuilt(move, more, at + 1, limit, next, opened)
    }
  }
}

// The length is left as it was, and corrected if need be once the body's marks have been met.
proof fn length_is_rebuilt(
  move: Move,
  done: [u8],
  at: Int,
  end: Int,
  opened: [Open],
  inner: [Mark],
  body: [u8],
) {
  require 0 <= at, at + 12 <= end <= move.scene.size, move.scene.load_le64(at + 4) == end - at - 12

  spec header = move.scene[at..at + 12]
  spec open = opened + [Open { length_at: done.size + 4, length: end - at - 12 }]
  spec start = [Mark.chunk_start(at + 4, end - at - 12)]

  require move.after(draft_at(move, done + header, at + 12, open), inner)
    == draft_at(move, done + header + body, end, open)

  claim move.after(draft_at(move, done, at, opened), start + inner + [Mark.chunk_end(end)])
    == draft_at(move, done + move.scene[at..at + 4] + le64(body.size) + body, end, opened)

  draft.marks_go_in_turn(move, draft_at(move, done, at, opened), start, inner)
  prove move.after_mark(draft_at(move, done + header + body, end, open), :chunk_end(end))
    == draft_at(move, done + move.scene[at..at + 4] + le64(body.size) + body, end, opened)
}

proof fn chunks_are_rebuilt(move: Move, done: [u8], at: Int, limit: Int, opened: [Open]) {
  spec met = marks.in_chunks(move.scene, at, limit)

  require 0 <= at <= limit <= move.scene.size, are_undamaged(met)
  decreases (limit - at, 1)

  claim move.after(draft_at(move, done, at, opened), met)
    == draft_at(move, done + chunks(move, at, limit), limit, opened)

  if marks.chunk_end(move.scene, at, limit) is some(end) {
    (first, rest) = (marks.in_chunk(move.scene, at, end), marks.in_chunks(move.scene, end, limit))
    draft.marks_go_in_turn(move, draft_at(move, done, at, opened), first, rest)
    if marks.is_geometry(move.scene, at) {
      chunks_are_rebuilt(move, done + move.scene[at..end], end, limit, opened)
    } else {
      body = body_of(move, at, end)
      chunk_is_rebuilt(move, done, at, end, opened)
      chunks_are_rebuilt(
        move,
        done + move.scene[at..at + 4] + le64(body.size) + body,
        end,
        limit,
        opened,
      )
    }
  }
}

proof fn chunk_is_rebuilt(move: Move, done: [u8], at: Int, end: Int, opened: [Open]) {
  require 0 <= at, at + 12 <= end <= move.scene.size, move.scene.load_le64(at + 4) == end - at - 12
  require not marks.is_geometry(move.scene, at), are_undamaged(marks.in_chunk(move.scene, at, end))
  decreases (end - at, 0)

  spec body = body_of(move, at, end)
  claim move.after(draft_at(move, done, at, opened), marks.in_chunk(move.scene, at, end))
    == draft_at(move, done + move.scene[at..at + 4] + le64(body.size) + body, end, opened)

  more = done + move.scene[at..at + 12]
  open = opened + [Open { length_at: done.size + 4, length: end - at - 12 }]
  inner = marks.in_body(move.scene, at, end)
  if marks.is_group(move.scene, at) {
    chunks_are_rebuilt(move, more, at + 12, end, open)
  } else if has_tag(move.scene, at, "STRS") {
    strings_are_rebuilt(move, more, at + 12, end, open)
  } else {
    lines_are_rebuilt(move, more, at + 12, end, State {}, open)
  }

  length_is_rebuilt(move, done, at, end, opened, inner, body)
}

pub proof fn edits_rebuild_scene(move: Move) {
  spec met = marks.of_scene(move.scene)
  claim if are_undamaged(met) {
    move.after(Draft { bytes: move.scene }, met).bytes == scene(move)
  }

  if are_undamaged(met) { chunks_are_rebuilt(move, [], 0, move.scene.size, []) }
}
