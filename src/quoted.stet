// Finds the quoted strings that may be paths, 64 bytes at a time.
//
// Each mask has a bit for each byte of a block, and the first byte has the lowest bit. A candidate
// is a quote with something like a root after it. The other masks confirm that the quote really
// opens a string, and say where that ends.
part proofs/quoted

import masks
import ./model/text { Reading, State }
import ./paths { block_size, first_bits }
import ./rows

const lookahead = 2  // A drive's colon is this far from the quote.

// What's between a string's quotes.
pub data Span { start: Size, end: Size }

// A line ended inside a string.
pub data Unclosed { at: Size }

// What one block or piece of a text has to tell the next.
pub type Scanner {
  pub readonly in_string: Bool = false,
  in_comment: Bool = false,
  is_escaping: Bool = false,
}

pub fn Scanner.new() -> Scanner { Scanner {} }

pub spec fn Scanner.state(self) -> State {
  State { in_string: @in_string, in_comment: @in_comment, is_escaping: @is_escaping }
}

// Near the end of a piece, it's too soon to tell.
spec fn may_precede_root(bytes: [u8], at: Int) -> Bool {
  at + lookahead >= bytes.size or bytes.get(at + 1) is some('/' | '\\') or bytes.get(at + 2) == ':'
}

pub spec fn is_candidate(reading: Reading, quote: Int) -> Bool {
  reading.opens(quote) and may_precede_root(reading.bytes, quote)
}

pub spec fn candidate_starts(reading: Reading, end: Int) -> [Int] {
  decreases end

  if end <= 0 { return [] }
  candidate_starts(reading, end - 1) + if is_candidate(reading, end - 1) { [end] } else { [] }
}

// The spans are the candidates that open before `end`, in order, and each is a whole string.
pub spec fn are_candidates(reading: Reading, end: Int, spans: [Span]) -> Bool {
  spans.map(span => Int(span.start)) == candidate_starts(reading, end) and every span in spans {
    span.end == reading.string_end(span.start)
      and span.end < reading.bytes.size
      and 0 < span.start
      and reading.opens(span.start - 1)
  }
}

data Block { quotes: u64, backslashes: u64, hashes: u64, newlines: u64, before_roots: u64 }
data Regions { inside: u64, comments: u64 }
data Strings { candidate_starts: u64, ends: u64, unclosed: u64 }

// Adds the candidates in the next piece of a text, and returns how many bytes it's done with.
// That's all of them, unless the piece ends in a candidate, whose quote the next piece has to start
// with. The piece is `bytes[..end]`, and any bytes after it only save a copy.
pub simd fn Scanner.scan(edit self, bytes: [u8], end: Size, edit candidates: List<Span>) -> Size {
  require end <= bytes.size
  proved require candidates.is_empty()
  spec reading = Reading { first: (old self).state(), bytes: bytes[..end] }
  claim fails == any i in 0..end { reading.is_unclosed(i) }
  claim if succeeds { result <= end and @state() == reading.state(result) }
  claim if succeeds { are_candidates(reading, result, candidates) }
  claim if succeeds and result < end {
    is_candidate(reading, result) and reading.string_end(result + 1) == end
  }

  var open_quote: Size? = none, at: Size = 0
  while at < end {
    // The blocks so far have been read just as they would be a byte at a time.
    invariant at <= end
      and @state() == reading.state(at)
      and has_scanned(reading, at, candidates, open_quote)
      and every i in 0..at { not reading.is_unclosed(i) }

    size = min(block_size, end - at)
    strings = @find_strings(block_at(bytes, at, end), size - 1, proof_only(reading), proof_only(at))
    if strings.unclosed != 0 {
      fail Unclosed { at: at + masks.first_set_bit(strings.unclosed) }
    }

    strings.add_candidates(at, edit open_quote, edit candidates, proof_only(reading))
    at += size
  }

  resume_at = open_quote else return end
  self = Scanner {}
  resume_at
}

// Adds the candidates that end in the block at `at`, and notes the quote of one that doesn't.
inline fn Strings.add_candidates(
  self,
  at: Size,
  edit open_quote: Size?,
  edit candidates: List<Span>,
  reading: ProofOnly<Reading>,
) {
  spec next = min(at + block_size, reading.bytes.size)
  proved require reading.bytes.size <= 1 << 48
  proved require at < next and @are_at(reading, at, next - at)
  proved require has_scanned(reading, at, candidates, open_quote)
  claim has_scanned(reading, next, candidates, open_quote)

  prove every i in at..next {
    reading.closes(i) == has_bit(@ends, i - at)
      and is_candidate(reading, i) == has_bit(@candidate_starts, i - at)
  }

  spec var from: Int = at
  proof if open_quote is not none {
    string_goes_on(reading, at, min(at + masks.first_set_bit(@ends), next))
  }

  if @ends != 0 and open_quote.take() is some(quote) {
    candidates.push(Span { start: quote + 1, end: at + masks.first_set_bit(@ends) })
  }

  spec from = if open_quote is none { at } else { next }
  var starts = @candidate_starts
  while starts != 0 {
    invariant at <= from <= next and (open_quote is none or from == next)
    invariant every k in 0..64 {
      has_bit(starts, k) == (at + k >= from and has_bit(@candidate_starts, k))
    }

    invariant has_scanned(reading, from, candidates, open_quote)

    quote = at + masks.first_set_bit(starts)
    later_ends = @ends & from_lowest(starts)
    prove from <= quote < next and is_candidate(reading, quote)
    proof no_candidate_is_passed(reading, from, quote)
    proof bits_from_lowest(@ends, starts)
    prove every i in quote..next { reading.closes(i) == has_bit(later_ends, i - at) }
    proof string_goes_on(reading, quote + 1, min(at + masks.first_set_bit(later_ends), next))
    if later_ends == 0 {
      open_quote = quote
    } else {
      candidates.push(Span { start: quote + 1, end: at + masks.first_set_bit(later_ends) })
    }

    spec from = if later_ends == 0 { next } else { quote + 1 }
    starts = masks.clear_first_set_bit(starts)
  }

  proof no_candidate_is_passed(reading, from, next)
}

inline fn block_at(bytes: [u8], at: Size, end: Size) -> Block {
  require at < end <= bytes.size
  claim result.is_at(bytes[..end], at)

  block = if at + block_size + lookahead <= bytes.size {
    classify(bytes[at..at + block_size + lookahead])
  } else {
    classify_padded(bytes[at..])
  }

  if at + block_size + lookahead > end { block.cut(end - at) } else { block }
}

inline fn classify(bytes: [u8]) -> Block {
  require bytes.size == block_size + lookahead
  claim result.is_at(bytes, 0)

  Block {
    quotes: masks.bitmask_x64(k => bytes[k] == '"'),
    backslashes: masks.bitmask_x64(k => bytes[k] == '\\'),
    hashes: masks.bitmask_x64(k => bytes[k] == '#'),
    newlines: masks.bitmask_x64(k => bytes[k] == '\n'),
    before_roots: masks.bitmask_x64(k => {
      (bytes[k + 1] == '/') | (bytes[k + 1] == '\\') | (bytes[k + 2] == ':')
    }),
  }
}

inline fn classify_padded(bytes: [u8]) -> Block {
  require bytes.size <= block_size + lookahead

  var padded = [u8(0); block_size + lookahead]
  padded[..bytes.size].copy_from(bytes)
  classify(padded)
}

// Leaves out what's past the end of a piece. Any string whose root may be there is a candidate.
inline fn Block.cut(self, size: Size) -> Block {
  claim every k in 0..64 {
    has_bit(result.quotes, k) == (k < size and has_bit(@quotes, k))
      and has_bit(result.backslashes, k) == (k < size and has_bit(@backslashes, k))
      and has_bit(result.hashes, k) == (k < size and has_bit(@hashes, k))
      and has_bit(result.newlines, k) == (k < size and has_bit(@newlines, k))
      and has_bit(result.before_roots, k) == (k + lookahead >= size or has_bit(@before_roots, k))
  } by bits

  kept = first_bits(size)
  Block {
    quotes: @quotes & kept,
    backslashes: @backslashes & kept,
    hashes: @hashes & kept,
    newlines: @newlines & kept,
    before_roots: @before_roots
      | ~(if size > lookahead { first_bits(size - lookahead) } else { 0 }),
  }
}

// `last` is the position of the block's last byte that's in the piece.
inline fn Scanner.find_strings(
  edit self,
  block: Block,
  last: masks.Lane64,
  reading: ProofOnly<Reading>,
  at: ProofOnly<Size>,
) -> Strings {
  proved require block.is_at(reading.bytes, at) and @state() == reading.state(at)
  proved require last + 1 == min(block_size, reading.bytes.size - at)
  claim if result.unclosed == 0 {
    result.are_at(reading, at, last + 1) and @state() == reading.state(at + last + 1)
  } else {
    reading.is_unclosed(at + masks.first_set_bit(result.unclosed))
  }

  proof no_byte_has_two_kinds(block, reading.bytes, at)
  escapes = escaping_backslashes(block.backslashes, @is_escaping)
  unescaped = block.quotes & ~((escapes <<% 1) | u64(@is_escaping))
  regions = @find_regions(block, unescaped)
  quotes = unescaped & ~regions.comments
  strings = Strings {
    candidate_starts: quotes & regions.inside & block.before_roots,
    ends: quotes & ~regions.inside,
    unclosed: block.newlines & regions.inside,
  }

  prove regions.is_settled(self, block, escapes) and strings == regions.strings(self, block)
  proof block_is_read(reading, at, self, block, escapes, regions)
  self = Scanner {
    in_string: (regions.inside >> last) & 1 == 1,
    in_comment: (regions.comments >> last) & 1 == 1,
    is_escaping: (escapes >> last) & 1 == 1,
  }

  strings
}

// A comment hides quotes, which changes what's inside a string after it, so each comment takes
// another pass. Most blocks have none.
inline fn Scanner.find_regions(self, block: Block, quotes: u64) -> Regions {
  proved require block.is_disjoint() and quotes & block.hashes == 0
  claim result.has_strings(self, quotes) and result.comments == result.implied_comments(self, block)

  var regions = @regions(quotes, if @in_comment { rest_of_line(1, block.newlines) } else { 0 })
  proof first_comment_is_on_track(self, block, regions)
  loop {
    // Comments are found from the first on, so a later one never undoes an earlier one.
    invariant regions.has_strings(self, quotes) and regions.is_on_track(self, block)

    comment_starts = block.hashes & ~regions.inside & ~regions.comments
    if comment_starts == 0 { return regions }
    spec before = regions
    regions = @regions(quotes, regions.comments | rest_of_line(comment_starts, block.newlines))
    proof next_comment_is_on_track(self, block, quotes, before, regions)
  }
}

inline fn Scanner.regions(self, quotes: u64, comments: u64) -> Regions {
  claim result.comments == comments and result.has_strings(self, quotes)

  Regions { inside: running_parity(quotes & ~comments) ^ (0 -% u64(@in_string)), comments }
}

// The first, third, fifth… backslash of each run, which are those that escape the next byte.
inline fn escaping_backslashes(backslashes: u64, first_is_escaped: Bool) -> u64 {
  claim result == backslashes & ~shifted(result, first_is_escaped) by bits
  claim has_bit(result, 0) == (has_bit(backslashes, 0) and not first_is_escaped)
  claim every k in 1..64 {
    has_bit(result, k) == (has_bit(backslashes, k) and not has_bit(result, k - 1))
  } by bits

  // The subtraction borrows through each run, and leaves alternate bits in step with its start.
  odd_bits: u64 = 0xaaaa_aaaa_aaaa_aaaa
  runs = backslashes & ~u64(first_is_escaped)
  ((((runs <<% 1) | odd_bits) -% runs) ^ odd_bits) & runs
}

// Sets each bit that has an odd number of set bits at or below it.
inline fn running_parity(mask: u64) -> u64 {
  claim result == (result <<% 1) ^ mask by bits
  claim has_bit(result, 0) == has_bit(mask, 0)
  claim every k in 1..64 {
    has_bit(result, k) == (has_bit(result, k - 1) != has_bit(mask, k))
  } by bits

  var parity = mask
  for step in 0..6 { parity ^= parity <<% (1 << step) }
  parity
}

// The bits from the lowest of `starts` up to the next newline, or to the end of the block.
inline fn rest_of_line(starts: u64, newlines: u64) -> u64 {
  from_lowest(starts) & ~from_lowest(newlines & from_lowest(starts))
}

// The lowest bit that's set, and all those above it.
inline fn from_lowest(mask: u64) -> u64 {
  claim has_bit(result, 0) == has_bit(mask, 0)
  claim every k in 1..64 {
    has_bit(result, k) == (has_bit(result, k - 1) or has_bit(mask, k))
  } by bits

  mask | (0 -% mask)
}

// Writes the string that `bytes[..size]` stands for between two quotes to the start of `out`, and
// returns its size. Any bytes after those only save a copy. The last can't be an odd backslash,
// which would have escaped the closing quote.
pub inline fn unescape(bytes: [u8], size: Size, edit out: List<u8>) -> Size {
  require size <= bytes.size
  claim result <= out.size and stands_for(bytes[..size], out[..result])

  if out.size < size + overrun { out.grow_to(size + overrun, 0) }
  if size + overrun <= bytes.size { return unescape_blocks(bytes, size, edit out) }
  unescape_blocks(concat([bytes[..size], [u8(0); overrun]]), size, edit out)
}

pub spec fn stands_for(stored: [u8], string: [u8]) -> Bool {
  if not text.is_escaped(stored, stored.size) { string == text.unescaped(stored) }
}

// How far past a string's end `unescape_blocks` may read and write.
const overrun = 2 * block_size

simd fn unescape_blocks(bytes: [u8], size: Size, edit out: [u8]) -> Size {
  require size + overrun <= bytes.size
  claim result <= out.size and stands_for(bytes[..size], out[..result])

  spec stored = bytes[..size + 1]  // Each byte's fate depends on the next.
  var dropped: Size = 0, is_escaping = false, at: Size = 0
  while at < size {
    spec done = min(at, size)

    invariant 0 <= done - dropped <= out.size and out[..done - dropped] == kept(stored, done)
    invariant at >= size or is_escaping == text.is_escaped(stored, at)

    block = bytes[at..at + overrun]
    escapes = escaping_backslashes(masks.bitmask_x64(k => block[k] == '\\'), is_escaping)
    pairs = escapes & masks.bitmask_x64(k => needs_escape(block[k + 1])) & first_bits(size - at)
    prove every k in 0..min(64, size - at) {
      has_bit(escapes, k) == text.is_escaped(stored, at + k + 1)
    }

    copy_without(pairs, block, at, edit dropped, edit out, proof_only(stored))
    is_escaping = escapes >> 63 == 1
    at += block_size
  }

  prove every i in 0..=size {
    text.is_escaped(stored, i) == text.is_escaped(bytes[..size], i)
  }

  proof if not text.is_escaped(stored, size) { kept_bytes_are_unescaped(stored, 0, size) }
  size - dropped
}

// Copies a block, and then the rest of it again from each backslash that has to go.
inline fn copy_without(
  backslashes: u64,
  block: [u8],
  at: Size,
  edit dropped: Size,
  edit out: [u8],
  stored: ProofOnly<List<u8>>,
) {
  require block.size == overrun
  spec next_block = min(at + block_size, stored.size - 1)
  proved require at < next_block and stored[at..next_block] == block[..next_block - at]
  proved require every k in 0..64 {
    has_bit(backslashes, k) == (at + k < next_block and is_dropped(stored, at + k))
  }

  proved require 0 <= at - dropped <= out.size and out[..at - dropped] == kept(stored, at)
  claim 0 <= next_block - dropped <= out.size
    and out[..next_block - dropped] == kept(stored, next_block)

  out[at - dropped..][..block_size].copy_from(block[..block_size])
  var left = backslashes
  spec var from: Int = at
  while left != 0 {
    invariant every k in 0..64 {
      has_bit(left, k) == (from <= at + k < next_block and is_dropped(stored, at + k))
    }

    invariant out[..from - dropped] == kept(stored, from)
    invariant out[from - dropped..next_block - dropped] == stored[from..next_block]

    next = masks.first_set_bit(left) + 1
    proof run_is_kept(stored, from, at + next - 1)
    dropped += 1
    out[at + next - dropped..][..block_size].copy_from(block[next..next + block_size])
    left = masks.clear_first_set_bit(left)
    spec from = at + next
  }

  proof run_is_kept(stored, from, next_block)
}

inline fn needs_escape(byte: u8) -> Bool { (byte == '\\') | (byte == '"') }

// Adds the bytes that stand for a string between two quotes.
pub inline fn escape(string: [u8], edit out: List<u8>) {
  claim out == old out + text.escaped(string)

  if not rows.any(string, needs_escape) { return out.extend(string) }
  var size = out.size
  out.grow_by(2 * string.size, '\\')
  for at, byte in string {
    invariant out[..size] == old out + text.escaped(string[..at])
    invariant every i in size..out.size { out[i] == '\\' }

    size += Int(needs_escape(byte))
    out[size] = byte
    size += 1
  }

  out.truncate(size)
}

// A path that's written between two quotes is read back as it was, and ends at the second of them.
pub proof fn escaped_path_reads_back(before: [u8], path: [u8], after: [u8]) {
  spec stored = text.escaped(path)
  spec bytes = before + stored + ['"'] + after

  require not path.has('\n')
  decreases path.size

  claim text.unescaped(stored) == path
  claim text.string_end(bytes, before.size, bytes.size, State { in_string: true })
    == before.size + stored.size

  if path.size > 0 {
    first: [u8] = if text.needs_escape(path[0]) { ['\\', path[0]] } else { [path[0]] }
    prove stored == first + text.escaped(path[1..])
    prove stored[first.size..] == text.escaped(path[1..])
    escaped_path_reads_back(before + first, path[1..], after)
  }
}
