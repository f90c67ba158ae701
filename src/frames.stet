// Frame patterns, by which one path stands for a whole sequence of files. This reads them, and
// decides whether a listed file is one that an asset's path stands for.
part proofs/frames

import ./model/places
import ./model/sequences { Template }
import ./paths { Location }

// What a pattern stands for.
type PatternKind =
  | frame(width: Size)  // ####, %04d or $F4
  | tile                // <UDIM>

// `spelling` has the bytes that a key has for the pattern.
pub type Pattern { kind: PatternKind, pub readonly spelling: List<u8> }

// A pattern, and the plain bytes between it and the next.
pub data Part { pattern: Pattern, suffix: List<u8> }

// A key that's cut at its patterns: the plain bytes before the first, and then a part for each.
pub type Sequence {
  pub readonly prefix: List<u8>,
  pub readonly parts: List<Part>,
  pub readonly template: ProofOnly<Template>,
  offsets: ProofOnly<List<Size>>,  // Where each part starts in the template, and the last one ends.
}
  claim @is_whole()

pub spec fn template_of(location: Location) -> Template {
  Template { normal: location.normal(), key: location.key() }
}

const tile_size = 4
const pattern_openers = ascii_set("#%$<")
const hashes = ascii_set("#")
const digits = ascii_set("0123456789")

// Returns none if the location has no frame pattern.
pub fn Sequence.of(location: Location) -> Sequence? {
  spec template = template_of(location)
  claim if result is some(sequence) {
    sequence.template == template
  } else {
    is_plain(template, 0, template.key.size)
  }

  // Patterns are read in their own case, and the bytes between them come from the key.
  (path, key) = (location.normal(), location.key())
  var next = next_pattern(path, 0), parts = List<Part>()
  prefix = key[..(try next).start]
  spec var offsets: [Size] = [prefix.size]
  while next is some(current) {
    invariant offsets.size == parts.size + 1
      and offsets[0] == prefix.size
      and offsets[parts.size] == (next?.start else key.size)
    invariant if next is some(located) { located.is_in(path) }
    invariant every i, part in parts { part.is_at(template, offsets[i], offsets[i + 1]) }

    next = next_pattern(path, current.end)
    suffix = key[current.end..next?.start else key.size]
    pattern = Pattern { kind: current.kind, spelling: key[current.start..current.end] }
    parts.push(Part { pattern, suffix })
    spec offsets = offsets + [next?.start else key.size]
  }

  Sequence { prefix, parts, template: proof_only(template), offsets: proof_only(offsets) }
}

// Where the location's first frame pattern starts.
pub fn first_pattern_start(location: Location) -> Size? {
  next_pattern(location.normal(), 0)?.start
}

pub fn starts_with_pattern(bytes: [u8]) -> Bool { read_pattern(bytes) is not none }

// Whether a frame number or a pattern can start with the byte.
pub inline fn may_start_frame(byte: u8) -> Bool {
  (byte -% '0' < 10) | (byte == '-') | (byte == '#') | (byte == '$') | (byte == '%') | (byte == '<')
}

// Whether the listed key is the location's own, is within it, or is one of its sequence's. This
// only has to allocate if it can't tell where a number ends.
pub fn is_covered(location: Location, listed: [u8]) -> Bool {
  spec template = template_of(location)
  proved require template.key == template.normal
    or template.key == places.lowercase(template.normal)
  claim result == template.is_covered_by(listed)

  (path, key) = (location.normal(), location.key())
  if listed.starts_with(key) { return true }

  var from: Size = 0, at: Size = 0
  while next_pattern(path, from) is some(next) {
    invariant template.matches(from, listed, at) == template.matches(0, listed, 0)

    if may_start_frame(key[next.end]) {
      prove template.pattern_at(next.start) is not none
      return Sequence.of(location)?.is_covered_by(listed) == true
    }

    proof plain_bytes_match_themselves(template, from, next.start, listed, at)
    if not listed[at..].starts_with(key[from..next.start]) { return false }
    start = at + next.start - from
    proof number_takes_every_digit(
      template,
      next.start,
      next.kind.in_model(next.end - next.start),
      listed,
      start,
    )
    if listed[start..].starts_with(key[next.start..next.end]) {
      (from, at) = (next.end, start + next.end - next.start)
      continue
    }

    first_digit = start + Int(listed.get(start) == '-')
    end = listed.skip(first_digit, digits)
    if end == first_digit or not next.kind.accepts(listed[start..end]) { return false }
    (from, at) = (next.end, end)
  }

  proof plain_bytes_match_themselves(template, from, key.size, listed, at)
  listed[at..].starts_with(key[from..])
}

data Located { kind: PatternKind, start: Size, end: Size }

spec fn Located.is_in(self, path: [u8]) -> Bool {
  @start <= path.size and sequences.pattern_of(path[@start..]) == @kind.in_model(@end - @start)
}

fn next_pattern(path: [u8], from: Size) -> Located? {
  claim if result is some(located) { from <= located.start and located.is_in(path) }
  claim every i in from..(result?.start else path.size) { sequences.pattern_of(path[i..]) is none }

  var at = from
  loop {
    invariant from <= at
      and every i in from..min(at, path.size) { sequences.pattern_of(path[i..]) is none }

    at += try path[at..].find_in(pattern_openers)
    if read_pattern(path[at..]) is some((kind, size)) {
      return Located { kind, start: at, end: at + size }
    }

    at += 1
  }
}

// Returns the kind and the size of the pattern that `rest` starts with.
fn read_pattern(rest: [u8]) -> (PatternKind, Size)? {
  claim sequences.pattern_of(rest)
    == if result is some((kind, size)) { some(kind.in_model(size)) } else { none }

  match rest {
    ['#', digit, ..] if digit.is_digit() => none  // Part of a name, such as `take #2`.
    ['#', ..] => (:frame(rest.skip(0, hashes)), rest.skip(0, hashes))
    ['%', 'd', ..] => (:frame(1), 2)
    ['%', '0', ..] => {
      end = rest.skip(1, digits)
      if rest.get(end) != 'd' { return none }
      (:frame(try Size.of(try rest[1..end].parse_digits(10))), end + 1)
    }
    ['$', 'F', digit, ..] if digit.is_digit() => {
      end = rest.skip(2, digits)
      (:frame(try Size.of(try rest[2..end].parse_digits(10))), end)
    }
    ['$', 'F', letter, ..] if letter.is_letter() => none  // Another variable, such as $FPS.
    ['$', 'F', ..] => (:frame(1), 2)
    else => if rest.starts_with("<UDIM>") { (:tile, 6) } else { none }
  }
}

// Whether the key is one of the sequence's files, or is within one of its folders.
fn Sequence.is_covered_by(self, key: [u8]) -> Bool {
  claim result == @template.matches(0, key, 0)

  proof plain_bytes_match_themselves(@template, 0, @prefix.size, key, 0)
  if not key.starts_with(@prefix) { return false }

  // A number can be followed by more digits, so this tracks every place where a part could end.
  var starts: List<Size> = [@prefix.size]
  for i, part in @parts {
    invariant @template.matches(0, key, 0) == @goes_on(i, key, starts)

    var ends = List<Size>()
    for done, start in starts {
      invariant @goes_on(i + 1, key, ends) == @goes_on(i, key, starts[..done])

      spec earlier = ends
      part.add_ends(key, start, edit ends)
      proof ends_are_added(self, i, key, start, earlier, ends)
    }

    starts = ends
  }

  prove every start in starts { @template.matches(@offsets[@parts.size], key, start) }
  not starts.is_empty()
}

// Adds each place where the part can end, if it starts at `start`.
inline fn Part.add_ends(self, key: [u8], start: Size, edit ends: List<Size>) {
  require start <= key.size
  claim every next: Size {
    ends.has(next) == ((old ends).has(next) or @spans(key, start, next))
  }

  @pattern.each_end(key, start, end => {
    invariant every next: Size {
      ends.has(next)
        == ((old ends).has(next) or (next - @suffix.size < end and @spans(key, start, next)))
    }

    if key[end..].starts_with(@suffix) { ends.push_unique(end + @suffix.size) }
  })
}

pub fn Pattern.size(self) -> Size { @spelling.size }

pub fn Pattern.is_wider_than(self, limit: Size) -> Bool { @kind is :frame(width) and width > limit }

// Visits each place where the pattern can end, if it starts at `start`. There may be several, since
// a number can be followed by more digits.
pub inline fn Pattern.each_end(self, key: [u8], start: Size, visit: fn(Int)) {
  require start <= key.size

  for end in start + @min_size()..@last_end(key, start) + 1 {
    if @fits(key[start..end]) { visit(end) }
  }
}

// Nothing shorter than this can fit the pattern.
inline fn Pattern.min_size(self) -> Size {
  number_size = if @kind is :frame(width) { width } else { tile_size }
  max(min(number_size, @spelling.size), 1)
}

// Where the pattern can end at the latest, if it starts at `start`.
inline fn Pattern.last_end(self, key: [u8], start: Size) -> Size {
  require start <= key.size

  number_end = key.skip(start + Int(key.get(start) == '-'), digits)
  max(number_end, start + key[start..].common_prefix(@spelling).size)
}

// Whether the bytes are a number for the pattern, or the pattern itself, as part of a real name.
inline fn Pattern.fits(self, bytes: [u8]) -> Bool {
  claim result == (@kind.in_model(0).accepts(bytes) or bytes == @spelling)

  first_digit = Int(bytes.get(0) == '-')
  is_number = first_digit < bytes.size and bytes.skip(first_digit, digits) == bytes.size
  (is_number and @kind.accepts(bytes)) or bytes == @spelling
}

// `number` is one or more digits, perhaps after a minus sign.
fn PatternKind.accepts(self, number: [u8]) -> Bool {
  spec first = Int(number.get(0) == '-')
  proved require first < number.size and every i in first..number.size { number[i].is_digit() }
  claim result == @in_model(0).accepts(number)

  match self {
    :tile => number.size == tile_size and number >= "1001".bytes
    :frame(width) => {
      magnitude = number.strip_prefix("-") else number
      if number[0] == '-' and magnitude.all(digit => digit == '0') { return false }
      is_padded = magnitude.size > 1 and magnitude[0] == '0'
      number.size == width or (number.size > width and not is_padded)
    }
  }
}
