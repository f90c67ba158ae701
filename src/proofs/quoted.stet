// Lemmas that tie the masks to a reading of one byte at a time.
part of quoted

// Each byte gets the bit of the one before it.
spec fn shifted(mask: u64, first: Bool) -> u64 { (mask <<% 1) | u64(first) }

// The block has the bytes from `at`, and nothing past the piece's end.
spec fn Block.is_at(self, bytes: [u8], at: Int) -> Bool {
  every k in 0..64 {
    byte = bytes.get(at + k) else 0
    has_bit(@quotes, k) == (byte == '"')
      and has_bit(@backslashes, k) == (byte == '\\')
      and has_bit(@hashes, k) == (byte == '#')
      and has_bit(@newlines, k) == (byte == '\n')
      and has_bit(@before_roots, k) == may_precede_root(bytes, at + k)
  }
}

spec fn Block.is_disjoint(self) -> Bool {
  (@quotes & @hashes) | (@quotes & @newlines) | (@hashes & @newlines) == 0
}

proof fn no_byte_has_two_kinds(block: Block, bytes: [u8], at: Int) {
  require block.is_at(bytes, at)
  claim block.is_disjoint()

  masks_are_disjoint(block.quotes, block.hashes)
  masks_are_disjoint(block.quotes, block.newlines)
  masks_are_disjoint(block.hashes, block.newlines)
}

proof fn masks_are_disjoint(a: u64, b: u64) {
  require every k in 0..64 { not (has_bit(a, k) and has_bit(b, k)) }
  claim a & b == 0 by bits
}

// Each quote that's outside the comments starts or ends a string.
spec fn Regions.has_strings(self, first: Scanner, quotes: u64) -> Bool {
  @inside == shifted(@inside, first.in_string) ^ (quotes & ~@comments)
}

// The bytes that follow a comment's, or start one, on the same line.
spec fn Regions.implied_comments(self, first: Scanner, block: Block) -> u64 {
  (shifted(@comments, first.in_comment) | (block.hashes & ~@inside)) & ~block.newlines
}

// The comments that have been found are whole and real, and any others come after them.
spec fn Regions.is_on_track(self, first: Scanner, block: Block) -> Bool {
  starts = block.hashes & ~@inside & ~@comments
  @comments | starts == @implied_comments(first, block)
    and shifted(@comments, first.in_comment) & starts == 0
    and @comments & from_lowest(starts) == 0
}

proof fn first_comment_is_on_track(first: Scanner, block: Block, regions: Regions) {
  require block.is_disjoint()
  require regions.comments == if first.in_comment { rest_of_line(1, block.newlines) } else { 0 }
  claim regions.is_on_track(first, block) by bits
}

proof fn next_comment_is_on_track(
  first: Scanner,
  block: Block,
  quotes: u64,
  was: Regions,
  now: Regions,
) {
  spec starts = block.hashes & ~was.inside & ~was.comments

  require block.is_disjoint(), was.has_strings(first, quotes), now.has_strings(first, quotes)
  require was.is_on_track(first, block), quotes & block.hashes == 0
  require now.comments == was.comments | rest_of_line(starts, block.newlines)

  claim now.is_on_track(first, block)

  // Nothing changes up to the new comment's start.
  changed = was.inside ^ now.inside
  prove changed ^ (changed <<% 1) == quotes & (was.comments ^ now.comments) by {
    strings_differ_by_hidden_quotes(first, quotes, was, now)
  }

  change_starts_later(changed, quotes & (was.comments ^ now.comments), starts)
  comment_is_added(first, block, was, now)
}

proof fn strings_differ_by_hidden_quotes(first: Scanner, quotes: u64, was: Regions, now: Regions) {
  spec changed = was.inside ^ now.inside

  require was.has_strings(first, quotes), now.has_strings(first, quotes)

  claim changed ^ (changed <<% 1) == quotes & (was.comments ^ now.comments) by bits
}

proof fn change_starts_later(changed: u64, hidden: u64, starts: u64) {
  require changed ^ (changed <<% 1) == hidden,
    hidden & ~from_lowest(starts) == 0,
    hidden & starts == 0
  claim changed & ~(from_lowest(starts) <<% 1) == 0 by bits
}

proof fn comment_is_added(first: Scanner, block: Block, was: Regions, now: Regions) {
  spec starts = block.hashes & ~was.inside & ~was.comments

  require block.hashes & block.newlines == 0, was.is_on_track(first, block)
  require now.comments == was.comments | rest_of_line(starts, block.newlines)
  require (was.inside ^ now.inside) & ~(from_lowest(starts) <<% 1) == 0

  claim now.is_on_track(first, block) by bits
}

// The state that the masks give just before a byte of their block.
spec fn Regions.state(self, first: Scanner, escapes: u64, k: Int) -> State {
  if k == 0 { return first.state() }
  State {
    in_string: has_bit(@inside, k - 1),
    in_comment: has_bit(@comments, k - 1),
    is_escaping: has_bit(escapes, k - 1),
  }
}

spec fn Regions.is_settled(self, first: Scanner, block: Block, escapes: u64) -> Bool {
  escapes == block.backslashes & ~shifted(escapes, first.is_escaping)
    and @has_strings(first, block.quotes & ~shifted(escapes, first.is_escaping))
    and @comments == @implied_comments(first, block)
}

proof fn bit_of_shifted(mask: u64, first: Bool, k: Int) {
  require 0 <= k < 64
  claim has_bit(shifted(mask, first), k) == if k == 0 { first } else { has_bit(mask, k - 1) }
}

proof fn masks_take_a_step(first: Scanner, block: Block, escapes: u64, regions: Regions, k: Int) {
  require 0 <= k < 64, regions.is_settled(first, block, escapes)

  spec before = regions.state(first, escapes, k)
  claim has_bit(escapes, k) == (has_bit(block.backslashes, k) and not before.is_escaping)
  claim has_bit(regions.inside, k)
    == (before.in_string
      != (has_bit(block.quotes, k) and not before.is_escaping and not has_bit(regions.comments, k)))
  claim has_bit(regions.comments, k)
    == ((before.in_comment or (has_bit(block.hashes, k) and not has_bit(regions.inside, k)))
      and not has_bit(block.newlines, k))

  bit_of_shifted(escapes, first.is_escaping, k)
  bit_of_shifted(regions.inside, first.in_string, k)
}

// The masks have the plain states, until a line ends inside a string.
proof fn masks_follow_reading(
  reading: Reading,
  at: Int,
  first: Scanner,
  block: Block,
  escapes: u64,
  regions: Regions,
  count: Int,
) {
  require 0 <= at, 0 <= count <= 64, at + count <= reading.bytes.size
  require block.is_at(reading.bytes, at),
    first.state() == reading.state(at),
    regions.is_settled(first, block, escapes)
  require every k in 0..count { not has_bit(block.newlines & regions.inside, k) }
  decreases count
  claim regions.state(first, escapes, count) == reading.state(at + count)

  if count > 0 {
    masks_follow_reading(reading, at, first, block, escapes, regions, count - 1)
    masks_take_a_step(first, block, escapes, regions, count - 1)
  }
}

// These are the strings of the `size` bytes from `at`, where no line ends inside one.
spec fn Strings.are_at(self, reading: Reading, at: Int, size: Int) -> Bool {
  (every k in 0..64 {
    has_bit(@candidate_starts, k) == (k < size and is_candidate(reading, at + k))
  })
    and (every k in 0..64 { has_bit(@ends, k) == (k < size and reading.closes(at + k)) })
    and every i in at..at + size { not reading.is_unclosed(i) }
}

proof fn no_candidate_is_passed(reading: Reading, from: Int, to: Int) {
  require 0 <= from <= to, every i in from..to { not is_candidate(reading, i) }
  decreases to - from
  claim candidate_starts(reading, to) == candidate_starts(reading, from)

  if from < to { no_candidate_is_passed(reading, from, to - 1) }
}

proof fn string_goes_on(reading: Reading, from: Int, to: Int) {
  require 0 <= from <= to <= reading.bytes.size, reading.state(from).in_string
  require every i in from..to { not reading.closes(i) }
  decreases to - from
  claim every i in from..=to { reading.state(i).in_string }
  claim reading.string_end(from) == reading.string_end(to)
  claim candidate_starts(reading, to) == candidate_starts(reading, from)

  if from < to { string_goes_on(reading, from + 1, to) }
}

// The candidates that start before `at` are these spans, and then perhaps one that's still open.
spec fn has_scanned(reading: Reading, at: Int, spans: [Span], open_quote: Size?) -> Bool {
  are_candidates(reading, open_quote else at, spans)
    and if open_quote is some(quote) {
      quote < at
        and is_candidate(reading, quote)
        and reading.state(at).in_string
        and reading.string_end(quote + 1) == reading.string_end(at)
        and candidate_starts(reading, at) == candidate_starts(reading, quote + 1)
    }
}

proof fn bits_from_lowest(ends: u64, starts: u64) {
  claim every k in 0..64 {
    has_bit(ends & from_lowest(starts), k)
      == (has_bit(ends, k) and k >= masks.first_set_bit(starts))
  }

  prove every k in 0..64 {
    has_bit(from_lowest(starts), k) == (k >= masks.first_set_bit(starts))
  }
}

spec fn Regions.strings(self, first: Scanner, block: Block) -> Strings {
  was_inside = shifted(@inside, first.in_string)
  Strings {
    candidate_starts: @inside & ~was_inside & block.before_roots,
    ends: was_inside & ~@inside,
    unclosed: block.newlines & @inside,
  }
}

proof fn masks_have_strings(
  reading: Reading,
  at: Int,
  first: Scanner,
  block: Block,
  escapes: u64,
  regions: Regions,
  k: Int,
) {
  spec strings = regions.strings(first, block)
  spec is_in_piece = at + k < reading.bytes.size

  require 0 <= at, 0 <= k < 64
  require block.is_at(reading.bytes, at),
    first.state() == reading.state(at),
    regions.is_settled(first, block, escapes)
  require every j in 0..k { not has_bit(strings.unclosed, j) }

  claim has_bit(strings.unclosed, k) == reading.is_unclosed(at + k)
  claim if not has_bit(strings.unclosed, k) {
    has_bit(strings.candidate_starts, k) == (is_in_piece and is_candidate(reading, at + k))
      and has_bit(strings.ends, k) == (is_in_piece and reading.closes(at + k))
  }

  was_inside = regions.state(first, escapes, k).in_string
  is_inside = has_bit(regions.inside, k)
  prove has_bit(strings.ends, k) == (was_inside and not is_inside)
  if is_in_piece {
    masks_follow_reading(reading, at, first, block, escapes, regions, k)
    if not has_bit(strings.unclosed, k) {
      masks_follow_reading(reading, at, first, block, escapes, regions, k + 1)
    }
  }
}

proof fn block_is_read(
  reading: Reading,
  at: Int,
  first: Scanner,
  block: Block,
  escapes: u64,
  regions: Regions,
) {
  spec strings = regions.strings(first, block)
  spec size = min(block_size, reading.bytes.size - at)

  require 0 <= at < reading.bytes.size
  require block.is_at(reading.bytes, at),
    first.state() == reading.state(at),
    regions.is_settled(first, block, escapes)

  claim if strings.unclosed == 0 {
    strings.are_at(reading, at, size)
      and regions.state(first, escapes, size) == reading.state(at + size)
  } else {
    reading.is_unclosed(at + masks.first_set_bit(strings.unclosed))
  }

  if strings.unclosed == 0 {
    masks_follow_reading(reading, at, first, block, escapes, regions, size)
    prove every k in 0..64 {
      has_bit(strings.candidate_starts, k) == (k < size and is_candidate(reading, at + k))
        and has_bit(strings.ends, k) == (k < size and reading.closes(at + k))
    } by {
      masks_have_strings(reading, at, first, block, escapes, regions, k)
    }

    prove every i in at..at + size { not reading.is_unclosed(i) } by {
      masks_have_strings(reading, at, first, block, escapes, regions, i - at)
    }
  } else {
    masks_have_strings(
      reading,
      at,
      first,
      block,
      escapes,
      regions,
      masks.first_set_bit(strings.unclosed),
    )
  }
}

spec fn is_dropped(stored: [u8], at: Int) -> Bool {
  text.is_escaped(stored, at + 1) and stored.get(at + 1) is some(next) and text.needs_escape(next)
}

// The bytes before `end` that aren't dropped.
spec fn kept(stored: [u8], end: Int) -> [u8] {
  decreases end

  if not (0 < end <= stored.size) { return [] }
  kept(stored, end - 1) + if is_dropped(stored, end - 1) { [] } else { [stored[end - 1]] }
}

proof fn run_is_kept(stored: [u8], from: Int, to: Int) {
  require 0 <= from <= to <= stored.size, every i in from..to { not is_dropped(stored, i) }
  decreases to - from
  claim kept(stored, to) == kept(stored, from) + stored[from..to]

  if from < to { run_is_kept(stored, from, to - 1) }
}

proof fn kept_bytes_are_unescaped(stored: [u8], at: Int, end: Int) {
  require 0 <= at <= end <= stored.size,
    not is_dropped(stored, at - 1),
    not is_dropped(stored, end - 1)
  decreases end - at
  claim kept(stored, end) == kept(stored, at) + text.unescaped(stored[at..end])

  if at < end {
    next = at + if is_dropped(stored, at) { 2 } else { 1 }
    kept_bytes_are_unescaped(stored, next, end)
  }
}
