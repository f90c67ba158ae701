// Lemmas on the order in which a draft can be edited and joined.
part of draft

pub proof fn marks_go_in_turn(move: Move, draft: Draft, first: [Mark], rest: [Mark]) {
  decreases rest.size
  claim move.after(draft, first + rest) == move.after(move.after(draft, first), rest)

  if rest.size > 0 { marks_go_in_turn(move, draft, first, rest[..rest.size - 1]) }
}

proof fn splice_is_in_one_part(front: [u8], back: [u8], from: Int, to: Int, middle: [u8]) {
  claim if from >= front.size {
    spliced(front + back, from, to, middle)
      == front + spliced(back, from - front.size, to - front.size, middle)
  }

  claim if to <= front.size {
    spliced(front + back, from, to, middle) == spliced(front, from, to, middle) + back
  }
}

proof fn mark_can_come_before_join(move: Move, front: Draft, back: Draft, mark: Mark) {
  spec next = move.after_mark(back, mark)

  require front.holds_its_lengths(), every chunk in back.opened { chunk.length_at >= 0 }
  require next.is_inside, next.closed.size <= front.opened.size

  claim front.joined(next) == move.after_mark(front.joined(back), mark)

  (whole, start) = (front.joined(back), front.closing(back.closed))
  if mark is :chunk_end(at) {
    chunk = whole.opened[whole.opened.size - 1]
    splice_is_in_one_part(
      start,
      back.bytes,
      chunk.length_at,
      chunk.length_at + 8,
      le64(move.offset(whole, at) - chunk.length_at - 8),
    )
  }
}

// A piece can be moved by itself, and joined to the earlier ones afterward.
pub proof fn marks_can_come_before_join(move: Move, front: Draft, bytes: [u8], met: [Mark]) {
  spec back = move.after(Draft { bytes }, met)

  require front.holds_its_lengths(), back.is_inside, back.closed.size <= front.opened.size
  decreases met.size

  claim every chunk in back.opened { chunk.length_at >= 0 }
  claim front.joined(back) == move.after(front.joined(Draft { bytes }), met)

  if met.last() is some(mark) {
    marks_can_come_before_join(move, front, bytes, met[..met.size - 1])
    mark_can_come_before_join(move, front, move.after(Draft { bytes }, met[..met.size - 1]), mark)
  }
}
