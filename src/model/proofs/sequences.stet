// Lemmas on what lower case keeps of a path's names.
part of sequences

// A pattern goes by its own bytes, and by the next one in either case.
proof fn pattern_reads_alike(rest: [u8], other: [u8], pattern: Pattern) {
  require pattern_of(rest) == pattern, other.size == rest.size
  require every i in 0..pattern.size { other[i] == rest[i] }
  require every i in 0..rest.size { other[i].lower_ascii() == rest[i].lower_ascii() }
  claim pattern_of(other) == pattern by {
    unfold pattern_of(rest)
    unfold pattern_of(other)
  }

  end = rest.skip(1, digits)
  prove other.skip(0, hashes) == rest.skip(0, hashes)
  prove other.skip(1, digits) == end
  prove other[1..end] == rest[1..end]
}

// No sequence loses its frames: each pattern is spelled as before, and still reads the same.
pub proof fn lowering_keeps_patterns(names: [u8], start: Int, pattern: Pattern) {
  require 0 <= start < names.size, pattern_of(names[start..]) == pattern
  claim lowered(names)[start..start + pattern.size] == names[start..start + pattern.size]
  claim pattern_of(lowered(names)[start..]) == pattern

  prove every at in start..start + pattern.size { is_in_pattern(names, at) }

  pattern_reads_alike(names[start..], lowered(names)[start..], pattern)
}

proof fn slash_ends_pattern(rest: [u8], slash: Int) {
  require rest.get(slash) == '/'
  claim pattern_of(rest[..slash]) == pattern_of(rest) by {
    unfold pattern_of(rest)
    unfold pattern_of(rest[..slash])
  }

  if slash > 0 {
    end = rest.skip(1, digits)
    prove rest[..slash].skip(0, hashes) == rest.skip(0, hashes)
    prove rest[..slash].skip(1, digits) == end
    prove rest[..slash][1..end] == rest[1..end]
  }
}

pub proof fn name_is_lowered_alone(names: [u8], start: Int, end: Int) {
  require 0 <= start <= end < names.size
  require start == 0 or names[start - 1] == '/', names[end] == '/'
  claim lowered(names)[start..end] == lowered(names[start..end])

  name = names[start..end]
  prove every i in 0..start {
    if pattern_of(names[i..]) is some(pattern) { i + pattern.size < start }
  } by {
    slash_ends_pattern(names[i..], start - 1 - i)
  }

  prove every i in start..end { pattern_of(name[i - start..]) == pattern_of(names[i..]) } by {
    slash_ends_pattern(names[i..], end - i)
    prove names[i..][..end - i] == name[i - start..]
  }

  prove every i in 0..name.size { pattern_of(name[i..]) == pattern_of(names[start + i..]) }
  prove every at in 0..name.size { is_in_pattern(name, at) == is_in_pattern(names, start + at) }
}
