// README.md's frame patterns and variables, and when a listed file shows that an asset is present.
part proofs/sequences

import ./places

const hashes = ascii_set("#")
const digits = ascii_set("0123456789")

// A tile has no width.
pub spec data Pattern { size: Int, width: Int? }

pub spec fn pattern_of(rest: [u8]) -> Pattern? {
  opaque

  claim if result is some(pattern) {
    0 < pattern.size <= rest.size and rest[0] is '#' | '%' | '$' | '<'
  }

  if appears_at(rest, "#", 0) {
    if rest.get(1) is some('0'..='9') { return none }  // As in `take #2`.
    return Pattern { size: rest.skip(0, hashes), width: rest.skip(0, hashes) }
  }

  if appears_at(rest, "<UDIM>", 0) { return Pattern { size: 6, width: none } }
  if appears_at(rest, "%d", 0) { return Pattern { size: 2, width: 1 } }
  if appears_at(rest, "%0", 0) {
    end = rest.skip(1, digits)
    width = try rest[1..end].parse_digits(10)
    return if rest.get(end) == 'd' and width <= 1 << 56 {
      Pattern { size: end + 1, width: Int(width) }
    } else {
      none
    }
  }

  if not appears_at(rest, "$F", 0) { return none }
  match rest.get(2) else ' ' {
    '0'..='9' => {
      end = rest.skip(2, digits)
      width = try rest[2..end].parse_digits(10)
      if width <= 1 << 56 { Pattern { size: end, width: Int(width) } } else { none }
    }
    'a'..='z' | 'A'..='Z' => none
    else => Pattern { size: 2, width: 1 }
  }
}

pub spec fn is_word_byte(byte: u8) -> Bool { byte is 'a'..='z' | 'A'..='Z' | '0'..='9' | '_' }

// A variable is `$` and a word, or runs from `${` or `<` up to its closing byte or its name's end.
pub spec type Variable = word | braces | angles

pub spec fn variable_of(rest: [u8]) -> Variable? {
  match rest {
    ['$', '{', ..] => Variable.braces
    ['$', ..] => Variable.word
    ['<', ..] => Variable.angles
    else => none
  }
}

pub spec fn Variable.goes_on_with(self, byte: u8) -> Bool {
  match self {
    :word => is_word_byte(byte)
    :braces => byte != '}' and byte != '/'
    :angles => byte != '>' and byte != '/'
  }
}

// The variable that a byte is in, as the names are read from left to right.
pub spec fn variable_at(names: [u8], at: Int) -> Variable? {
  decreases at + 1

  if at < 0 or at >= names.size { return none }
  if variable_at(names, at - 1) is some(open) and open.goes_on_with(names[at]) { return open }
  variable_of(names[at..])
}

// What `--lower-case` makes of a path's own names.
pub spec fn lowered(names: [u8]) -> [u8] {
  range_list(0, names.size).map(at => {
    if variable_at(names, at) is none { names[at].lower_ascii() } else { names[at] }
  })
}

// Whether these bytes are a number, as the pattern would have it written.
pub spec fn Pattern.accepts(self, number: [u8]) -> Bool {
  first = if number.get(0) == '-' { 1 } else { 0 }
  is_number = first < number.size and every i in first..number.size { '0' <= number[i] <= '9' }
  is_number and match @width {
    none => first == 0 and number.size == 4 and number[0] != '0' and number != ['1', '0', '0', '0']
    some(width) => {
      is_padded = number.size > first + 1 and number[first] == '0'
      (first == 0 or any i in 1..number.size { number[i] != '0' })
        and if is_padded { number.size == width } else { number.size >= width }
    }
  }
}

// An asset's patterns are read in its normal form, and its other bytes in its key.
pub spec data Template { normal: List<u8>, key: List<u8> }

pub spec fn Template.pattern_at(self, at: Int) -> Pattern? {
  if 0 <= at <= @normal.size { pattern_of(@normal[at..]) } else { none }
}

// Whether the listed key, from `from` on, starts with the rest of the template. Each pattern stands
// for a number, or for itself, since it may be part of a real name.
pub spec fn Template.matches(self, at: Int, listed: [u8], from: Int) -> Bool {
  decreases @key.size - at

  if at < 0 or from < 0 or from > listed.size { return false }
  if at >= @key.size { return true }
  match @pattern_at(at) {
    some(pattern) => any end in from + 1..listed.size + 1 {
      (pattern.accepts(listed[from..end]) or @key.slice(at, at + pattern.size) == listed[from..end])
        and @matches(at + pattern.size, listed, end)
    }
    none => listed.get(from) == @key[at] and @matches(at + 1, listed, from + 1)
  }
}

pub spec fn Template.is_covered_by(self, listed: [u8]) -> Bool {
  @key.is_prefix_of(listed) or @matches(0, listed, 0)
}

pub spec fn template_of(path: [u8]) -> Template {
  Template { normal: places.normal_form(path), key: places.key_of(path) }
}

// Two paths are one asset if they lead to one place, and have the same patterns in the same
// positions. On a drive, `$F4` and the plain text `$f4` only differ in the second way.
pub spec fn Template.is_same_asset(self, other: Template) -> Bool {
  @key == other.key and every at in 0..@key.size { @pattern_at(at) == other.pattern_at(at) }
}
