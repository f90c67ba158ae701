// Finds the quoted strings that may be paths, 64 bytes at a time.
//
// Each mask has a bit for each byte of a block, and the first byte has the lowest bit. A candidate
// is a quote with something like a root after it. The other masks confirm that the quote really
// opens a string, and say where that ends.
import masks
import ./paths { block_size, first_bits }
import ./rows

const lookahead = 2  // A drive's colon is this far from the quote.

// What's between a string's quotes.
pub data Span { start: Size, end: Size }

// A line ended inside a string.
pub data Unclosed { at: Size }

// What one block or piece of a text has to tell the next.
pub type Scanner {
  pub readonly in_string: Bool = false,
  in_comment: Bool = false,
  is_escaping: Bool = false,
}

pub fn Scanner.new() -> Scanner { Scanner {} }

data Block { quotes: u64, backslashes: u64, hashes: u64, newlines: u64, before_roots: u64 }
data Strings { candidate_starts: u64, ends: u64, unclosed: u64 }

// Adds the candidates in the next piece of a text, and returns how many bytes it's done with.
// That's all of them, unless the piece ends in a candidate, whose quote the next piece has to start
// with. The piece is `bytes[..end]`, and any bytes after it only save a copy.
pub simd fn Scanner.scan(edit self, bytes: [u8], end: Size, edit candidates: List<Span>) -> Size {
  require end <= bytes.size

  var open_quote: Size? = none, at: Size = 0
  while at < end {
    size = min(block_size, end - at)
    var block = if at + block_size + lookahead <= bytes.size {
      classify(bytes[at..at + block_size + lookahead])
    } else {
      classify_padded(bytes[at..])
    }

    if at + block_size + lookahead > end { block = block.cut(end - at) }
    strings = @find_strings(block, size - 1)
    if strings.unclosed != 0 {
      fail Unclosed { at: at + masks.first_set_bit(strings.unclosed) }
    }

    if strings.ends != 0 and open_quote.take() is some(quote) {
      candidates.push(Span { start: quote + 1, end: at + masks.first_set_bit(strings.ends) })
    }

    var starts = strings.candidate_starts
    while starts != 0 {
      quote = at + masks.first_set_bit(starts)
      later_ends = strings.ends & from_lowest(starts)
      if later_ends == 0 {
        open_quote = quote
      } else {
        candidates.push(Span { start: quote + 1, end: at + masks.first_set_bit(later_ends) })
      }

      starts = masks.clear_first_set_bit(starts)
    }

    at += size
  }

  resume_at = open_quote else return end
  self = Scanner {}
  resume_at
}

inline fn classify(bytes: [u8]) -> Block {
  require bytes.size == block_size + lookahead

  Block {
    quotes: masks.bitmask_x64(k => bytes[k] == '"'),
    backslashes: masks.bitmask_x64(k => bytes[k] == '\\'),
    hashes: masks.bitmask_x64(k => bytes[k] == '#'),
    newlines: masks.bitmask_x64(k => bytes[k] == '\n'),
    before_roots: masks.bitmask_x64(k => {
      (bytes[k + 1] == '/') | (bytes[k + 1] == '\\') | (bytes[k + 2] == ':')
    }),
  }
}

inline fn classify_padded(bytes: [u8]) -> Block {
  require bytes.size <= block_size + lookahead

  var padded = [u8(0); block_size + lookahead]
  padded[..bytes.size].copy_from(bytes)
  classify(padded)
}

// Leaves out what's past the end of a piece. Any string whose root may be there is a candidate.
inline fn Block.cut(self, size: Size) -> Block {
  kept = first_bits(size)
  Block {
    quotes: @quotes & kept,
    backslashes: @backslashes & kept,
    hashes: @hashes & kept,
    newlines: @newlines & kept,
    before_roots: @before_roots
      | ~(if size > lookahead { first_bits(size - lookahead) } else { 0 }),
  }
}

// `last` is the position of the block's last byte that's in the piece.
inline fn Scanner.find_strings(edit self, block: Block, last: masks.Lane64) -> Strings {
  escapes = escaping_backslashes(block.backslashes, @is_escaping)
  var quotes = block.quotes & ~((escapes <<% 1) | u64(@is_escaping))
  var comments = if @in_comment { rest_of_line(1, block.newlines) } else { 0 }

  // A comment hides quotes, which changes what's inside a string after it, so each comment takes
  // another pass. Most blocks have none.
  loop {
    quotes &= ~comments
    inside = running_parity(quotes) ^ (0 -% u64(@in_string))
    comment_starts = block.hashes & ~inside & ~comments
    if comment_starts != 0 {
      comments |= rest_of_line(comment_starts, block.newlines)
      continue
    }

    self = Scanner {
      in_string: (inside >> last) & 1 == 1,
      in_comment: (comments >> last) & 1 == 1,
      is_escaping: (escapes >> last) & 1 == 1,
    }

    return Strings {
      candidate_starts: quotes & inside & block.before_roots,
      ends: quotes & ~inside,
      unclosed: block.newlines & inside,
    }
  }
}

// The first, third, fifth… backslash of each run, which are those that escape the next byte.
inline fn escaping_backslashes(backslashes: u64, first_is_escaped: Bool) -> u64 {
  claim has_bit(result, 0) == (has_bit(backslashes, 0) and not first_is_escaped)
  claim every k in 1..64 {
    has_bit(result, k) == (has_bit(backslashes, k) and not has_bit(result, k - 1))
  } by bits

  // The subtraction borrows through each run, and leaves alternate bits in step with its start.
  odd_bits: u64 = 0xaaaa_aaaa_aaaa_aaaa
  runs = backslashes & ~u64(first_is_escaped)
  ((((runs <<% 1) | odd_bits) -% runs) ^ odd_bits) & runs
}

// Sets each bit that has an odd number of set bits at or below it.
inline fn running_parity(mask: u64) -> u64 {
  claim has_bit(result, 0) == has_bit(mask, 0)
  claim every k in 1..64 {
    has_bit(result, k) == (has_bit(result, k - 1) != has_bit(mask, k))
  } by bits

  var parity = mask
  for step in 0..6 { parity ^= parity <<% (1 << step) }
  parity
}

// The bits from the lowest of `starts` up to the next newline, or to the end of the block.
inline fn rest_of_line(starts: u64, newlines: u64) -> u64 {
  from_lowest(starts) & ~from_lowest(newlines & from_lowest(starts))
}

// The lowest bit that's set, and all those above it.
inline fn from_lowest(mask: u64) -> u64 {
  claim has_bit(result, 0) == has_bit(mask, 0)
  claim every k in 1..64 {
    has_bit(result, k) == (has_bit(result, k - 1) or has_bit(mask, k))
  } by bits

  mask | (0 -% mask)
}

// Writes the string that `bytes[..size]` stands for between two quotes to the start of `out`, and
// returns its size. Any bytes after those only save a copy. The last can't be an odd backslash,
// which would have escaped the closing quote.
pub inline fn unescape(bytes: [u8], size: Size, edit out: List<u8>) -> Size {
  if out.size < size + overrun { out.grow_to(size + overrun, 0) }
  if size + overrun <= bytes.size { return unescape_blocks(bytes, size, edit out) }
  unescape_blocks(concat([bytes[..size], [u8(0); overrun]]), size, edit out)
}

// How far past a string's end `unescape_blocks` may read and write.
const overrun = 2 * block_size

// Copies a block, and then the rest of it again from each backslash that has to go.
simd fn unescape_blocks(bytes: [u8], size: Size, edit out: [u8]) -> Size {
  var dropped: Size = 0, is_escaping = false
  for at in 0..size by block_size {
    block = bytes[at..at + overrun]
    escapes = escaping_backslashes(masks.bitmask_x64(k => block[k] == '\\'), is_escaping)
    var pairs = escapes & masks.bitmask_x64(k => needs_escape(block[k + 1])) & first_bits(size - at)
    out[at - dropped..][..block_size].copy_from(block[..block_size])
    while pairs != 0 {
      next = masks.first_set_bit(pairs) + 1
      dropped += 1
      out[at + next - dropped..][..block_size].copy_from(block[next..next + block_size])
      pairs = masks.clear_first_set_bit(pairs)
    }

    is_escaping = escapes >> 63 == 1
  }

  size - dropped
}

inline fn needs_escape(byte: u8) -> Bool { (byte == '\\') | (byte == '"') }

// Adds the bytes that stand for a string between two quotes.
pub inline fn escape(string: [u8], edit out: List<u8>) {
  if not rows.any(string, needs_escape) { return out.extend(string) }
  var size = out.size
  out.grow_by(2 * string.size, '\\')
  for byte in string {
    size += Int(needs_escape(byte))
    out[size] = byte
    size += 1
  }

  out.truncate(size)
}
