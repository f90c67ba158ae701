// Moves paths by editing the scene in place, a mark at a time. This is a step in the proof, between
// the program and the rebuild in rebuilt.stet.
import ../mappings { Mappings }
import ./marks { Mark }
import ./text

pub spec data Open { length_at: Int, length: Int }

// The bytes run to the scene's end, from its start or from a piece's.
pub spec data Draft {
  bytes: List<u8>,
  opened: List<Open> = [],
  closed: List<Int> = [],  // Where the chunks that started before these bytes end.
  is_inside: Bool = true,  // No mark has been outside the bytes.
}

pub spec fn le32(length: Int) -> [u8] {
  opaque

  claim result.size == 4
  claim if 0 <= length < 1 << 32 {
    result.load_le32(0) == length and result == u32(length).le_bytes()
  }

  u32(length.clamp(0, (1 << 32) - 1)).le_bytes()
}

pub spec fn le64(length: Int) -> [u8] {
  opaque

  claim result.size == 8
  claim if 0 <= length < 1 << 64 {
    result.load_le64(0) == length and result == u64(length).le_bytes()
  }

  u64(length.clamp(0, (1 << 64) - 1)).le_bytes()
}

pub spec fn spliced(bytes: [u8], from: Int, to: Int, middle: [u8]) -> [u8] {
  if 0 <= from <= to <= bytes.size { bytes[..from] + middle + bytes[to..] } else { bytes }
}

// Gives a chunk the length that makes it end at `end`.
pub spec fn corrected(bytes: [u8], chunk: Open, end: Int) -> [u8] {
  claim result.size == bytes.size

  length = end - chunk.length_at - 8
  if length == chunk.length {
    bytes
  } else {
    spliced(bytes, chunk.length_at, chunk.length_at + 8, le64(length))
  }
}

pub spec data Move { scene: List<u8>, mappings: Mappings }

// Where a byte of the scene that's past every edit is in the draft.
pub spec fn Move.offset(self, draft: Draft, at: Int) -> Int {
  draft.bytes.size - (@scene.size - at)
}

pub spec fn Move.replaced(self, draft: Draft, start: Int, end: Int, middle: [u8]) -> Draft {
  (from, to) = (@offset(draft, start), @offset(draft, end))
  Draft {
    ..draft,
    bytes: spliced(draft.bytes, from, to, middle),
    is_inside: draft.is_inside and from >= 0,
  }
}

pub spec fn Move.after_mark(self, draft: Draft, mark: Mark) -> Draft {
  match mark {
    :chunk_start(at, length) => {
      length_at = @offset(draft, at)
      Draft {
        ..draft,
        opened: draft.opened + [Open { length_at, length }],
        is_inside: draft.is_inside and length_at >= 0,
      }
    }
    :chunk_end(at) => match draft.opened.last() {
      some(chunk) => Draft {
        ..draft,
        bytes: corrected(draft.bytes, chunk, @offset(draft, at)),
        opened: draft.opened[..draft.opened.size - 1],
      }
      none => Draft { ..draft, closed: draft.closed + [@offset(draft, at)] }
    }
    :stored_path(start, end, path) => {
      moved = @mappings.destination(path) else return draft
      @replaced(draft, start - 4, end, le32(moved.size) + moved)
    }
    :quoted_path(start, end, path) => {
      moved = @mappings.destination(path) else return draft
      @replaced(draft, start, end, text.escaped(moved))
    }
    :damage(_) => draft
  }
}

pub spec fn Move.after(self, draft: Draft, met: [Mark]) -> Draft {
  decreases met.size

  mark = met.last() else return draft
  @after_mark(@after(draft, met[..met.size - 1]), mark)
}

// Each stored path that moves still fits its 4-byte length.
pub spec fn Move.has_room_for(self, met: [Mark]) -> Bool {
  every mark in met {
    if mark is :stored_path(_, _, path) and @mappings.destination(path) is some(moved) {
      moved.size < 1 << 32
    }
  }
}

pub proof fn marks_go_in_turn(move: Move, draft: Draft, first: [Mark], rest: [Mark]) {
  decreases rest.size
  claim move.after(draft, first + rest) == move.after(move.after(draft, first), rest)

  if rest.size > 0 {
    marks_go_in_turn(move, draft, first, rest[..rest.size - 1])
    prove (first + rest)[..first.size + rest.size - 1] == first + rest[..rest.size - 1]
  }
}

// The bytes, once the innermost chunks have ended at these offsets past them.
pub spec fn Draft.closing(self, ends: [Int]) -> [u8] {
  decreases ends.size
  claim result.size == @bytes.size

  if not (0 < ends.size <= @opened.size) { return @bytes }
  corrected(
    @closing(ends[..ends.size - 1]),
    @opened[@opened.size - ends.size],
    @bytes.size + ends[ends.size - 1],
  )
}

// Puts a draft that starts at a piece after the bytes that came before that piece.
pub spec fn Draft.joined(self, back: Draft) -> Draft {
  Draft {
    bytes: @closing(back.closed) + back.bytes,
    opened: @opened[..max(@opened.size - back.closed.size, 0)]
      + back.opened.map(chunk => Open { ..chunk, length_at: @bytes.size + chunk.length_at }),
  }
}

pub spec fn Draft.holds_its_lengths(self) -> Bool {
  every chunk in @opened { 0 <= chunk.length_at <= @bytes.size - 8 }
}

proof fn splice_is_in_one_part(front: [u8], back: [u8], from: Int, to: Int, middle: [u8]) {
  claim if from >= front.size {
    spliced(front + back, from, to, middle)
      == front + spliced(back, from - front.size, to - front.size, middle)
  }

  claim if to <= front.size {
    spliced(front + back, from, to, middle) == spliced(front, from, to, middle) + back
  }
}

proof fn mark_can_come_before_join(move: Move, front: Draft, back: Draft, mark: Mark) {
  spec next = move.after_mark(back, mark)

  require front.holds_its_lengths(), every chunk in back.opened { chunk.length_at >= 0 }
  require next.is_inside, next.closed.size <= front.opened.size

  claim front.joined(next) == move.after_mark(front.joined(back), mark)

  (whole, start) = (front.joined(back), front.closing(back.closed))
  if mark is :chunk_end(at) {
    chunk = whole.opened[whole.opened.size - 1]
    splice_is_in_one_part(
      start,
      back.bytes,
      chunk.length_at,
      chunk.length_at + 8,
      le64(move.offset(whole, at) - chunk.length_at - 8),
    )
    prove next.closed[..back.closed.size] == back.closed
    prove front.joined(next).opened == whole.opened[..whole.opened.size - 1]
    prove front.joined(next).bytes == corrected(whole.bytes, chunk, move.offset(whole, at)) by {
      cases back.opened.size == 0
    }
  }

  if mark is :stored_path(from, to, path) and move.mappings.destination(path) is some(moved) {
    splice_is_in_one_part(
      start,
      back.bytes,
      move.offset(whole, from - 4),
      move.offset(whole, to),
      le32(moved.size) + moved,
    )
  }

  if mark is :quoted_path(from, to, path) and move.mappings.destination(path) is some(moved) {
    splice_is_in_one_part(
      start,
      back.bytes,
      move.offset(whole, from),
      move.offset(whole, to),
      text.escaped(moved),
    )
  }
}

// A piece can be moved by itself, and joined to the earlier ones afterward.
pub proof fn marks_can_come_before_join(move: Move, front: Draft, bytes: [u8], met: [Mark]) {
  spec back = move.after(Draft { bytes }, met)

  require front.holds_its_lengths(), back.is_inside, back.closed.size <= front.opened.size
  decreases met.size

  claim every chunk in back.opened { chunk.length_at >= 0 }
  claim front.joined(back) == move.after(front.joined(Draft { bytes }), met)

  if met.last() is some(mark) {
    marks_can_come_before_join(move, front, bytes, met[..met.size - 1])
    mark_can_come_before_join(move, front, move.after(Draft { bytes }, met[..met.size - 1]), mark)
  }
}
