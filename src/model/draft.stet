// Moves paths by editing the scene in place, a mark at a time. This is a step in the proof, between
// the program and the rebuild in rebuilt.stet.
part proofs/draft

import ../mappings { Mappings }
import ../relink_table { RelinkTable }
import ./marks { Mark }
import ./text

pub spec data Open { length_at: Int, length: Int }

// The bytes run to the scene's end, from its start or from a piece's.
pub spec data Draft {
  bytes: List<u8>,
  opened: List<Open> = [],
  closed: List<Int> = [],  // Where the chunks that started before these bytes end.
  is_inside: Bool = true,  // No mark has been outside the bytes.
}

pub spec fn le32(length: Int) -> [u8] {
  opaque

  claim result.size == 4
  claim if 0 <= length < 1 << 32 {
    result.load_le32(0) == length and result == u32(length).le_bytes()
  }

  u32(length.clamp(0, (1 << 32) - 1)).le_bytes()
}

pub spec fn le64(length: Int) -> [u8] {
  opaque

  claim result.size == 8
  claim if 0 <= length < 1 << 64 {
    result.load_le64(0) == length and result == u64(length).le_bytes()
  }

  u64(length.clamp(0, (1 << 64) - 1)).le_bytes()
}

pub spec fn spliced(bytes: [u8], from: Int, to: Int, middle: [u8]) -> [u8] {
  if 0 <= from <= to <= bytes.size { bytes[..from] + middle + bytes[to..] } else { bytes }
}

// Gives a chunk the length that makes it end at `end`.
pub spec fn corrected(bytes: [u8], chunk: Open, end: Int) -> [u8] {
  claim result.size == bytes.size

  length = end - chunk.length_at - 8
  if length == chunk.length {
    bytes
  } else {
    spliced(bytes, chunk.length_at, chunk.length_at + 8, le64(length))
  }
}

pub spec data Move { scene: List<u8>, mappings: Mappings, relinks: RelinkTable }

// Mappings come first, and a relinked path isn't mapped again. This is none if the path stays.
pub spec fn Move.destination(self, path: [u8]) -> [u8]? {
  mapped = @mappings.destination(path)
  if @relinks.winners.get(mapped else path) is some(winner) { winner } else { mapped }
}

// Where a byte of the scene that's past every edit is in the draft.
pub spec fn Move.offset(self, draft: Draft, at: Int) -> Int {
  draft.bytes.size - (@scene.size - at)
}

pub spec fn Move.replaced(self, draft: Draft, start: Int, end: Int, middle: [u8]) -> Draft {
  (from, to) = (@offset(draft, start), @offset(draft, end))
  Draft {
    ..draft,
    bytes: spliced(draft.bytes, from, to, middle),
    is_inside: draft.is_inside and from >= 0,
  }
}

pub spec fn Move.after_mark(self, draft: Draft, mark: Mark) -> Draft {
  match mark {
    :chunk_start(at, length) => {
      length_at = @offset(draft, at)
      Draft {
        ..draft,
        opened: draft.opened + [Open { length_at, length }],
        is_inside: draft.is_inside and length_at >= 0,
      }
    }
    :chunk_end(at) => match draft.opened.last() {
      some(chunk) => Draft {
        ..draft,
        bytes: corrected(draft.bytes, chunk, @offset(draft, at)),
        opened: draft.opened[..draft.opened.size - 1],
      }
      none => Draft { ..draft, closed: draft.closed + [@offset(draft, at)] }
    }
    :stored_path(start, end, path) => {
      moved = @destination(path) else return draft
      @replaced(draft, start - 4, end, le32(moved.size) + moved)
    }
    :quoted_path(start, end, path) => {
      moved = @destination(path) else return draft
      @replaced(draft, start, end, text.escaped(moved))
    }
    :damage(_) => draft
  }
}

pub spec fn Move.after(self, draft: Draft, met: [Mark]) -> Draft {
  decreases met.size

  mark = met.last() else return draft
  @after_mark(@after(draft, met[..met.size - 1]), mark)
}

pub spec fn Move.assets_at(self, mark: Mark) -> [[u8]] {
  match mark {
    :stored_path(_, _, path) | :quoted_path(_, _, path) => [@destination(path) else path]
    :chunk_start(_, _) | :chunk_end(_) | :damage(_) => []
  }
}

// Each stored path that moves still fits its 4-byte length.
pub spec fn Move.has_room_for(self, met: [Mark]) -> Bool {
  every mark in met {
    if mark is :stored_path(_, _, path) and @destination(path) is some(moved) {
      moved.size < 1 << 32
    }
  }
}

// The bytes, once the innermost chunks have ended at these offsets past them.
pub spec fn Draft.closing(self, ends: [Int]) -> [u8] {
  decreases ends.size
  claim result.size == @bytes.size

  if not (0 < ends.size <= @opened.size) { return @bytes }
  corrected(
    @closing(ends[..ends.size - 1]),
    @opened[@opened.size - ends.size],
    @bytes.size + ends[ends.size - 1],
  )
}

// Puts a draft that starts at a piece after the bytes that came before that piece.
pub spec fn Draft.joined(self, back: Draft) -> Draft {
  Draft {
    bytes: @closing(back.closed) + back.bytes,
    opened: @opened[..max(@opened.size - back.closed.size, 0)]
      + back.opened.map(chunk => Open { ..chunk, length_at: @bytes.size + chunk.length_at }),
  }
}

pub spec fn Draft.holds_its_lengths(self) -> Bool {
  every chunk in @opened { 0 <= chunk.length_at <= @bytes.size - 8 }
}
