// Lemmas that take a match a part at a time, where the model goes by bytes.
part of frames

// The pattern as the model has it.
spec fn PatternKind.in_model(self, size: Int) -> sequences.Pattern {
  sequences.Pattern { size, width: if self is :frame(width) { Int(width) } else { none } }
}

spec fn is_plain(template: Template, from: Int, to: Int) -> Bool {
  0 <= from <= to <= template.key.size and every at in from..to { template.pattern_at(at) is none }
}

proof fn plain_bytes_match_themselves(
  template: Template,
  at: Int,
  end: Int,
  listed: [u8],
  from: Int,
) {
  require is_plain(template, at, end), 0 <= from <= listed.size
  decreases end - at
  claim template.matches(at, listed, from)
    == (appears_at(listed, template.key[at..end], from)
      and template.matches(end, listed, from + end - at))

  if at < end and from < listed.size {
    plain_bytes_match_themselves(template, at + 1, end, listed, from + 1)
  }
}

// The part is the template's, from `start` to `next`.
spec fn Part.is_at(self, template: Template, start: Int, next: Int) -> Bool {
  end = next - @suffix.size
  template.pattern_at(start) == @pattern.kind.in_model(end - start)
    and is_plain(template, end, next)
    and @pattern.spelling == template.key[start..end]
    and @suffix == template.key[end..next]
}

spec fn Sequence.is_whole(self) -> Bool {
  @offsets.size == @parts.size + 1
    and @offsets[@parts.size] == @template.key.size
    and is_plain(@template, 0, @offsets[0])
    and @prefix == @template.key[..@offsets[0]]
    and every i, part in @parts { part.is_at(@template, @offsets[i], @offsets[i + 1]) }
}

// Where a number that starts at `start` can end at the latest.
spec fn digits_end(key: [u8], start: Int) -> Int {
  require 0 <= start <= key.size

  key.skip(start + Int(key.get(start) == '-'), digits)
}

// The part matches the key from `start` to `next`.
spec fn Part.spans(self, key: [u8], start: Int, next: Int) -> Bool {
  end = next - @suffix.size
  0 <= start < end
    and appears_at(key, @suffix, end)
    and (@pattern.kind.in_model(0).accepts(key[start..end]) or key[start..end] == @pattern.spelling)
}

proof fn part_takes_a_step(
  template: Template,
  part: Part,
  at: Int,
  next_at: Int,
  key: [u8],
  start: Int,
) {
  require part.is_at(template, at, next_at), 0 <= start <= key.size
  claim template.matches(at, key, start) == any next in 0..key.size + 1 {
    part.spans(key, start, next) and template.matches(next_at, key, next)
  }

  suffix_at = next_at - part.suffix.size
  pattern = part.pattern.kind.in_model(suffix_at - at)
  prove every end in start + 1..key.size + 1 {
    ((pattern.accepts(key[start..end]) or key[start..end] == part.pattern.spelling)
        and template.matches(suffix_at, key, end))
      == (part.spans(key, start, end + part.suffix.size)
        and template.matches(next_at, key, end + part.suffix.size))
  } by {
    plain_bytes_match_themselves(template, suffix_at, next_at, key, end)
  }
}

// If no digit can come next, a number has to take all the digits that there are.
proof fn number_takes_every_digit(
  template: Template,
  at: Int,
  pattern: sequences.Pattern,
  listed: [u8],
  from: Int,
) {
  spec next_at = at + pattern.size

  require template.pattern_at(at) == pattern, 0 <= from <= listed.size, next_at < template.key.size
  require template.pattern_at(next_at) is none, not template.key[next_at].is_digit()
  require template.key[at] == template.normal[at]

  spec last = digits_end(listed, from)
  claim template.matches(at, listed, from)
    == if appears_at(listed, template.key[at..next_at], from) {
      template.matches(next_at, listed, from + pattern.size)
    } else {
      pattern.accepts(listed[from..last]) and template.matches(next_at, listed, last)
    }
}

// Whether the key matches from part `number` on, starting at one of these places.
spec fn Sequence.goes_on(self, number: Int, key: [u8], starts: [Size]) -> Bool {
  @offsets.get(number) is some(at) and any start in starts { @template.matches(at, key, start) }
}

proof fn ends_are_added(
  sequence: Sequence,
  number: Int,
  key: [u8],
  start: Int,
  earlier: [Size],
  ends: [Size],
) {
  require 0 <= number < sequence.parts.size, 0 <= start <= key.size <= 1 << 56

  spec part = sequence.parts[number]

  require every next: Size {
    ends.has(next) == (earlier.has(next) or part.spans(key, start, next))
  }

  claim sequence.goes_on(number + 1, key, ends)
    == (sequence.goes_on(number + 1, key, earlier)
      or sequence.template.matches(sequence.offsets[number], key, start))

  part_takes_a_step(
    sequence.template,
    part,
    sequence.offsets[number],
    sequence.offsets[number + 1],
    key,
    start,
  )
}
