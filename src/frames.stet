// Frame patterns, by which one path stands for a whole sequence of files.
part proofs/frames

import ./model/places
import ./model/sequences { Pattern, Template }
import ./paths { Location }

type Placeholder =
  | frame(width: Size)  // ####, %04d or $F4
  | tile                // <UDIM>

// A placeholder, and the bytes that a key has for it.
pub type Blank { placeholder: Placeholder, pub readonly spelling: List<u8> }

// A blank, and the plain bytes between it and the next.
pub data Part { blank: Blank, suffix: List<u8> }

pub type Sequence {
  pub readonly prefix: List<u8>,
  pub readonly parts: List<Part>,
  pub readonly template: ProofOnly<Template>,
  offsets: ProofOnly<List<Size>>,  // Where each part starts in the template, and the last one ends.
}
  claim @is_whole()

pub spec fn template_of(location: Location) -> Template {
  Template { normal: location.normal(), key: location.key() }
}

const placeholder_starts = ascii_set("#%$<")
const hashes = ascii_set("#")
const digits = ascii_set("0123456789")

// Returns none if the location has no frame pattern.
pub fn Sequence.of(location: Location) -> Sequence? {
  spec template = template_of(location)
  claim if result is some(sequence) {
    sequence.template == template
  } else {
    is_plain(template, 0, template.key.size)
  }

  // Placeholders are read in their own case, and the bytes between them come from the key.
  (path, key) = (location.normal(), location.key())
  var next = next_placeholder(path, 0), parts = List<Part>()
  prefix = key[..(try next).start]
  spec var offsets: [Size] = [prefix.size]
  while next is some(current) {
    invariant offsets.size == parts.size + 1
      and offsets[0] == prefix.size
      and offsets[parts.size] == (next?.start else key.size)
    invariant if next is some(located) { located.is_in(path) }
    invariant every i, part in parts { part.is_at(template, offsets[i], offsets[i + 1]) }

    next = next_placeholder(path, current.end)
    suffix = key[current.end..next?.start else key.size]
    blank = Blank { placeholder: current.placeholder, spelling: key[current.start..current.end] }
    parts.push(Part { blank, suffix })
    spec offsets = offsets + [next?.start else key.size]
  }

  Sequence { prefix, parts, template: proof_only(template), offsets: proof_only(offsets) }
}

// Where the location's first frame pattern starts.
pub fn first_placeholder(location: Location) -> Size? {
  next_placeholder(location.normal(), 0)?.start
}

pub fn starts_with_pattern(bytes: [u8]) -> Bool { read_placeholder(bytes) is not none }

// Whether a frame number or a placeholder can start with the byte.
pub inline fn may_start_frame(byte: u8) -> Bool {
  (byte -% '0' < 10) | (byte == '-') | (byte == '#') | (byte == '$') | (byte == '%') | (byte == '<')
}

// Whether the listed key is the location's own, is within it, or is one of its sequence's. This
// only has to allocate if it can't tell where a number ends.
pub fn is_covered(location: Location, listed: [u8]) -> Bool {
  spec template = template_of(location)
  proved require template.key == template.normal
    or template.key == places.lowercase(template.normal)
  claim result == template.is_covered_by(listed)

  (path, key) = (location.normal(), location.key())
  if listed.starts_with(key) { return true }

  var from: Size = 0, at: Size = 0
  while next_placeholder(path, from) is some(next) {
    invariant template.matches(from, listed, at) == template.matches(0, listed, 0)

    if may_start_frame(key[next.end]) {
      prove template.pattern_at(next.start) is not none
      return Sequence.of(location)?.is_covered_by(listed) == true
    }

    proof plain_bytes_match_themselves(template, from, next.start, listed, at)
    if not listed[at..].starts_with(key[from..next.start]) { return false }
    start = at + next.start - from
    proof number_takes_every_digit(
      template,
      next.start,
      next.placeholder.pattern(next.end - next.start),
      listed,
      start,
    )
    if listed[start..].starts_with(key[next.start..next.end]) {
      (from, at) = (next.end, start + next.end - next.start)
      continue
    }

    first_digit = start + Int(listed.get(start) == '-')
    end = listed.skip(first_digit, digits)
    if end == first_digit or not next.placeholder.accepts(listed[start..end]) { return false }
    (from, at) = (next.end, end)
  }

  proof plain_bytes_match_themselves(template, from, key.size, listed, at)
  listed[at..].starts_with(key[from..])
}

data Located { placeholder: Placeholder, start: Size, end: Size }

spec fn Located.is_in(self, path: [u8]) -> Bool {
  @start <= path.size
    and sequences.pattern_of(path[@start..]) == @placeholder.pattern(@end - @start)
}

fn next_placeholder(path: [u8], from: Size) -> Located? {
  claim if result is some(located) { from <= located.start and located.is_in(path) }
  claim every i in from..(result?.start else path.size) { sequences.pattern_of(path[i..]) is none }

  var at = from
  loop {
    invariant from <= at
      and every i in from..min(at, path.size) { sequences.pattern_of(path[i..]) is none }

    at += try path[at..].find_in(placeholder_starts)
    if read_placeholder(path[at..]) is some((placeholder, size)) {
      return Located { placeholder, start: at, end: at + size }
    }

    at += 1
  }
}

// Returns the placeholder that `rest` starts with, and its size.
fn read_placeholder(rest: [u8]) -> (Placeholder, Size)? {
  claim sequences.pattern_of(rest)
    == if result is some((placeholder, size)) { some(placeholder.pattern(size)) } else { none }

  match rest {
    ['#', digit, ..] if digit.is_digit() => none  // Part of a name, such as `take #2`.
    ['#', ..] => (:frame(rest.skip(0, hashes)), rest.skip(0, hashes))
    ['%', 'd', ..] => (:frame(1), 2)
    ['%', '0', ..] => {
      end = rest.skip(1, digits)
      if rest.get(end) != 'd' { return none }
      (:frame(try Size.of(try rest[1..end].parse_digits(10))), end + 1)
    }
    ['$', 'F', digit, ..] if digit.is_digit() => {
      end = rest.skip(2, digits)
      (:frame(try Size.of(try rest[2..end].parse_digits(10))), end)
    }
    ['$', 'F', letter, ..] if letter.is_letter() => none  // Another variable, such as $FPS.
    ['$', 'F', ..] => (:frame(1), 2)
    else => if rest.starts_with("<UDIM>") { (:tile, 6) } else { none }
  }
}

// Whether the key is one of the sequence's files, or is within one of its folders.
fn Sequence.is_covered_by(self, key: [u8]) -> Bool {
  claim result == @template.matches(0, key, 0)

  proof plain_bytes_match_themselves(@template, 0, @prefix.size, key, 0)
  if not key.starts_with(@prefix) { return false }

  // A number can be followed by more digits, so this tracks every place where a part could end.
  var starts: List<Size> = [@prefix.size]
  for i, part in @parts {
    invariant @template.matches(0, key, 0) == @goes_on(i, key, starts)

    var ends = List<Size>()
    for done, start in starts {
      invariant @goes_on(i + 1, key, ends) == @goes_on(i, key, starts[..done])

      spec earlier = ends
      part.add_ends(key, start, edit ends)
      proof ends_are_added(self, i, key, start, earlier, ends)
    }

    starts = ends
  }

  prove every start in starts { @template.matches(@offsets[@parts.size], key, start) }
  not starts.is_empty()
}

// Adds each place where the part can end, if it starts at `start`.
inline fn Part.add_ends(self, key: [u8], start: Size, edit ends: List<Size>) {
  require start <= key.size
  claim every next: Size {
    ends.has(next) == ((old ends).has(next) or @spans(key, start, next))
  }

  for end in start + 1..@blank.last_end(key, start) + 1 {
    invariant every next: Size {
      ends.has(next)
        == ((old ends).has(next) or (next - @suffix.size < end and @spans(key, start, next)))
    }

    if @blank.fits(key[start..end]) and key[end..].starts_with(@suffix) {
      ends.push_unique(end + @suffix.size)
    }
  }
}

pub fn Blank.size(self) -> Size { @spelling.size }

pub fn Blank.is_wider_than(self, limit: Size) -> Bool {
  @placeholder is :frame(width) and width > limit
}

// Where the blank can end at the latest, if it starts at `start`.
pub inline fn Blank.last_end(self, key: [u8], start: Size) -> Size {
  require start <= key.size

  number_end = key.skip(start + Int(key.get(start) == '-'), digits)
  max(number_end, start + key[start..].common_prefix(@spelling).size)
}

// Whether the bytes are a number for the blank, or are the blank itself, as part of a real name.
pub inline fn Blank.fits(self, bytes: [u8]) -> Bool {
  claim result == (@placeholder.pattern(0).accepts(bytes) or bytes == @spelling)

  first_digit = Int(bytes.get(0) == '-')
  is_number = first_digit < bytes.size and bytes.skip(first_digit, digits) == bytes.size
  (is_number and @placeholder.accepts(bytes)) or bytes == @spelling
}

// `number` is one or more digits, perhaps after a minus sign.
fn Placeholder.accepts(self, number: [u8]) -> Bool {
  spec first = Int(number.get(0) == '-')
  proved require first < number.size and every i in first..number.size { number[i].is_digit() }
  claim result == @pattern(0).accepts(number)

  match self {
    :tile => number.size == 4 and number >= "1001".bytes
    :frame(width) => {
      magnitude = number.strip_prefix("-") else number
      if number[0] == '-' and magnitude.all(digit => digit == '0') { return false }
      is_padded = magnitude.size > 1 and magnitude[0] == '0'
      number.size == width or (number.size > width and not is_padded)
    }
  }
}
