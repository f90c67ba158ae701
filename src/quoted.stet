// Finds the quoted strings that may be paths, 64 bytes at a time.
//
// Each mask has a bit for each byte of a block, and the first byte has the lowest bit. A candidate
// is a quote with something like a root after it. The other masks confirm that the quote really
// opens a string, and say where that ends.
import masks

const block_size = 64
const lookahead = 2  // A drive's colon is this far from the quote.

// What's between a string's quotes.
pub data Span { start: Size, end: Size }

// A line ended inside a string.
pub data Unclosed { at: Size }

// What one block or piece of a text has to tell the next.
pub type Scanner {
  pub readonly in_string: Bool = false,
  in_comment: Bool = false,
  is_escaping: Bool = false,
}

pub fn Scanner.new() -> Scanner { Scanner {} }

data Block { quotes: u64, backslashes: u64, hashes: u64, newlines: u64, before_roots: u64 }
data Strings { candidate_starts: u64, ends: u64, unclosed: u64 }

// Adds the candidates in the next piece of a text, and returns how many bytes it's done with.
// That's all of them, unless the piece ends in a candidate, whose quote the next piece has to start
// with.
pub simd fn Scanner.scan(edit self, piece: [u8], edit candidates: List<Span>) -> Size {
  var open_quote: Size? = none, at: Size = 0
  while at < piece.size {
    size = min(block_size, piece.size - at)
    block = if at + block_size + lookahead <= piece.size {
      classify(piece[at..at + block_size + lookahead])
    } else {
      classify_last(piece[at..])
    }

    strings = @find_strings(block, size - 1)
    if strings.unclosed != 0 {
      fail Unclosed { at: at + masks.first_set_bit(strings.unclosed) }
    }

    if strings.ends != 0 and open_quote.take() is some(quote) {
      candidates.push(Span { start: quote + 1, end: at + masks.first_set_bit(strings.ends) })
    }

    var starts = strings.candidate_starts
    while starts != 0 {
      quote = at + masks.first_set_bit(starts)
      later_ends = strings.ends & from_lowest(starts)
      if later_ends == 0 {
        open_quote = quote
      } else {
        candidates.push(Span { start: quote + 1, end: at + masks.first_set_bit(later_ends) })
      }

      starts = masks.clear_first_set_bit(starts)
    }

    at += size
  }

  resume_at = open_quote else return piece.size
  self = Scanner {}
  resume_at
}

inline fn classify(bytes: [u8]) -> Block {
  require bytes.size == block_size + lookahead

  Block {
    quotes: masks.bitmask_x64(k => bytes[k] == '"'),
    backslashes: masks.bitmask_x64(k => bytes[k] == '\\'),
    hashes: masks.bitmask_x64(k => bytes[k] == '#'),
    newlines: masks.bitmask_x64(k => bytes[k] == '\n'),
    before_roots: masks.bitmask_x64(k => {
      (bytes[k + 1] == '/') | (bytes[k + 1] == '\\') | (bytes[k + 2] == ':')
    }),
  }
}

// Padding with colons makes a candidate of any string whose root may still be to come.
inline fn classify_last(bytes: [u8]) -> Block {
  require bytes.size <= block_size + lookahead

  var padded = [u8(':'); block_size + lookahead]
  padded[..bytes.size].copy_from(bytes)
  classify(padded)
}

// `last` is the position of the block's last byte that isn't padding.
inline fn Scanner.find_strings(edit self, block: Block, last: masks.Lane64) -> Strings {
  escapes = escaping_backslashes(block.backslashes, @is_escaping)
  var quotes = block.quotes & ~((escapes <<% 1) | u64(@is_escaping))
  var comments = if @in_comment { rest_of_line(1, block.newlines) } else { 0 }

  // A comment hides quotes, which changes what's inside a string after it, so each comment takes
  // another pass. Most blocks have none.
  loop {
    quotes &= ~comments
    inside = running_parity(quotes) ^ (0 -% u64(@in_string))
    comment_starts = block.hashes & ~inside & ~comments
    if comment_starts != 0 {
      comments |= rest_of_line(comment_starts, block.newlines)
      continue
    }

    self = Scanner {
      in_string: (inside >> last) & 1 == 1,
      in_comment: (comments >> last) & 1 == 1,
      is_escaping: (escapes >> last) & 1 == 1,
    }

    return Strings {
      candidate_starts: quotes & inside & block.before_roots,
      ends: quotes & ~inside,
      unclosed: block.newlines & inside,
    }
  }
}

// The first, third, fifth… backslash of each run, which are those that escape the next byte.
inline fn escaping_backslashes(backslashes: u64, first_is_escaped: Bool) -> u64 {
  claim has_bit(result, 0) == (has_bit(backslashes, 0) and not first_is_escaped)
  claim every k in 1..64 {
    has_bit(result, k) == (has_bit(backslashes, k) and not has_bit(result, k - 1))
  } by bits

  // The subtraction borrows through each run, and leaves alternate bits in step with its start.
  odd_bits: u64 = 0xaaaa_aaaa_aaaa_aaaa
  runs = backslashes & ~u64(first_is_escaped)
  ((((runs <<% 1) | odd_bits) -% runs) ^ odd_bits) & runs
}

// Sets each bit that has an odd number of set bits at or below it.
inline fn running_parity(mask: u64) -> u64 {
  claim has_bit(result, 0) == has_bit(mask, 0)
  claim every k in 1..64 {
    has_bit(result, k) == (has_bit(result, k - 1) != has_bit(mask, k))
  } by bits

  var parity = mask
  for step in 0..6 { parity ^= parity <<% (1 << step) }
  parity
}

// The bits from the lowest of `starts` up to the next newline, or to the end of the block.
inline fn rest_of_line(starts: u64, newlines: u64) -> u64 {
  from_lowest(starts) & ~from_lowest(newlines & from_lowest(starts))
}

// The lowest bit that's set, and all those above it.
inline fn from_lowest(mask: u64) -> u64 {
  claim has_bit(result, 0) == has_bit(mask, 0)
  claim every k in 1..64 {
    has_bit(result, k) == (has_bit(result, k - 1) or has_bit(mask, k))
  } by bits

  mask | (0 -% mask)
}

// Replaces `out` with the string that the bytes between two quotes stand for.
pub fn unescape(stored: [u8], edit out: List<u8>) {
  out.clear()
  var rest = stored
  while rest.find('\\') is some(at) {
    is_pair = rest.get(at + 1) is some('\\' | '"')
    out.extend(rest[..at])
    out.push(rest[at + Int(is_pair)])
    rest = rest[at + Int(is_pair) + 1..]
  }

  out.extend(rest)
}

const needs_escape = ascii_set("\\\"")

// Adds the bytes that stand for a string between two quotes.
pub fn escape(string: [u8], edit out: List<u8>) {
  var rest = string
  while rest.find_in(needs_escape) is some(at) {
    out.extend(rest[..at])
    out.extend(['\\', rest[at]])
    rest = rest[at + 1..]
  }

  out.extend(rest)
}
