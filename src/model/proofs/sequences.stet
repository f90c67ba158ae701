// Lemmas on what lower case keeps of a path's names.
part of sequences

// A pattern goes by its own bytes, and by the next one in either case.
proof fn pattern_reads_alike(rest: [u8], other: [u8], pattern: Pattern) {
  require pattern_of(rest) == pattern, other.size == rest.size
  require every i in 0..pattern.size { other[i] == rest[i] }
  require every i in 0..rest.size { other[i].lower_ascii() == rest[i].lower_ascii() }
  claim pattern_of(other) == pattern

  end = rest.skip(1, digits)
  prove other.skip(0, hashes) == rest.skip(0, hashes)
  prove other.skip(1, digits) == end
  if rest[0] == '$' { prove other.skip(2, digits) == rest.skip(2, digits) }
}

// Case may decide whether there's a pattern, but never which, and it means nothing to hashes.
pub proof fn case_changes_no_width(rest: [u8], other: [u8]) {
  require other.size == rest.size
  require every i in 0..rest.size { other[i].lower_ascii() == rest[i].lower_ascii() }
  claim if rest.first() == '#' or (pattern_of(rest) is not none and pattern_of(other) is not none) {
    pattern_of(other) == pattern_of(rest)
  }

  prove other.skip(0, hashes) == rest.skip(0, hashes)

  if rest.size >= 2 {
    prove other[1..rest.skip(1, digits)] == rest[1..rest.skip(1, digits)]
  }
}

pub proof fn variable_goes_on(names: [u8], start: Int, end: Int, variable: Variable) {
  require 0 <= start < end <= names.size, variable_at(names, start) == variable
  require every at in start + 1..end { variable.goes_on_with(names[at]) }
  decreases end - start
  claim every at in start..end { variable_at(names, at) == variable }

  if start + 1 < end { variable_goes_on(names, start, end - 1, variable) }
}

// No renderer loses a variable: a word after `$`, `${` or `<` keeps its letters, wherever it is.
pub proof fn lowering_keeps_variables(names: [u8], start: Int, end: Int) {
  require 0 < start <= end <= names.size, every i in start..end { is_word_byte(names[i]) }
  require names[start - 1] is '$' | '<' or (names[start - 1] == '{' and names.get(start - 2) == '$')
  claim lowered(names)[start..end] == names[start..end]

  if variable_at(names, start - 1) is some(variable) {
    variable_goes_on(names, start - 1, end, variable)
  }
}

// No sequence loses its frames: each pattern is spelled as before, and still reads the same.
pub proof fn lowering_keeps_patterns(names: [u8], start: Int, pattern: Pattern) {
  require 0 <= start < names.size, pattern_of(names[start..]) == pattern
  claim lowered(names)[start..start + pattern.size] == names[start..start + pattern.size]
  claim pattern_of(lowered(names)[start..]) == pattern

  pattern_reads_alike(names[start..], lowered(names)[start..], pattern)
}

pub proof fn name_is_lowered_alone(names: [u8], start: Int, end: Int) {
  require 0 <= start <= end < names.size
  require start == 0 or names[start - 1] == '/', names[end] == '/'
  claim lowered(names)[start..end] == lowered(names[start..end])

  name_is_read_alone(names, start, end, end - start)
}

// No variable reaches across a slash.
proof fn name_is_read_alone(names: [u8], start: Int, end: Int, count: Int) {
  require 0 <= start <= end < names.size, 0 <= count <= end - start
  require start == 0 or names[start - 1] == '/', names[end] == '/'
  decreases count
  claim every at in 0..count {
    variable_at(names[start..end], at) == variable_at(names, start + at)
  }

  if count > 0 { name_is_read_alone(names, start, end, count - 1) }
}

// No asset hides behind another: a file that stands for one spelling stands for all of them.
pub proof fn one_asset_is_found_alike(a: Template, b: Template, listed: [u8]) {
  require a.is_same_asset(b)
  claim a.is_covered_by(listed) == b.is_covered_by(listed)

  one_asset_matches_alike(a, b, 0, listed, 0)
}

proof fn one_asset_matches_alike(a: Template, b: Template, at: Int, listed: [u8], from: Int) {
  require a.is_same_asset(b)
  decreases a.key.size - at
  claim a.matches(at, listed, from) == b.matches(at, listed, from)

  if 0 <= at < a.key.size {
    next = at + (a.pattern_at(at)?.size else 1)
    prove every end in from + 1..listed.size + 1 {
      a.matches(next, listed, end) == b.matches(next, listed, end)
    } by {
      one_asset_matches_alike(a, b, next, listed, end)
    }
  }
}
