// Frame patterns, by which one path stands for a whole sequence of files.
import ./paths { Location }

type Placeholder =
  | frame(width: Size)  // ####, %04d or $F4
  | tile                // <UDIM>

// A placeholder, and the plain bytes between it and the next.
data Part { placeholder: Placeholder, suffix: List<u8> }

pub type Sequence { pub readonly prefix: List<u8>, parts: List<Part> }

const placeholder_starts = ascii_set("#%$<")
const hashes = ascii_set("#")
const digits = ascii_set("0123456789")

// Returns none if the location has no frame pattern.
pub fn Sequence.of(location: Location) -> Sequence? {
  // Placeholders are read in their own case, and the bytes between them come from the key.
  (path, key) = (location.normal(), location.key())
  var next = next_placeholder(path, 0), parts = List<Part>()
  prefix = key[..(try next).start]
  while next is some(current) {
    next = next_placeholder(path, current.end)
    suffix = key[current.end..next?.start else key.size]
    parts.push(Part { placeholder: current.placeholder, suffix })
  }

  Sequence { prefix, parts }
}

// Where the location's first frame pattern starts.
pub fn first_placeholder(location: Location) -> Size? {
  next_placeholder(location.normal(), 0)?.start
}

// Whether a frame number or a placeholder can start with the byte.
pub inline fn may_start_frame(byte: u8) -> Bool {
  (byte -% '0' < 10) | (byte == '-') | (byte == '#') | (byte == '$') | (byte == '%') | (byte == '<')
}

// Whether the listed key is the location's own, is within it, or is one of its sequence's. This
// only has to allocate if it can't tell where a number ends.
pub fn is_covered(location: Location, listed: [u8]) -> Bool {
  (path, key) = (location.normal(), location.key())
  if listed.starts_with(key) { return true }

  var from: Size = 0, rest = listed
  while next_placeholder(path, from) is some(next) {
    if may_start_frame(key[next.end]) {
      return Sequence.of(location)?.compare(listed) is some(:covered)
    }

    rest = rest.strip_prefix(key[from..next.start]) else return false
    sign_size = Int(rest.first() == '-')
    size = rest.skip(sign_size, digits)
    if size == sign_size or not next.placeholder.accepts(rest[..size]) { return false }
    (from, rest) = (next.end, rest[size..])
  }

  rest.starts_with(key[from..])
}

data Located { placeholder: Placeholder, start: Size, end: Size }

fn next_placeholder(path: [u8], from: Size) -> Located? {
  var at = from
  loop {
    at += try path[at..].find_in(placeholder_starts)
    if read_placeholder(path[at..]) is some((placeholder, size)) {
      return Located { placeholder, start: at, end: at + size }
    }

    at += 1
  }
}

// Returns the placeholder that `rest` starts with, and its size.
fn read_placeholder(rest: [u8]) -> (Placeholder, Size)? {
  match rest {
    ['#', ..] => (:frame(rest.skip(0, hashes)), rest.skip(0, hashes))
    ['%', 'd', ..] => (:frame(1), 2)
    ['%', '0', ..] => {
      end = rest.skip(1, digits)
      if rest.get(end) != 'd' { return none }
      (:frame(try Size.of(try rest[1..end].parse_digits(10))), end + 1)
    }
    ['$', 'F', width, ..] if width.is_digit() => (:frame(width - '0'), 3)
    ['$', 'F', letter, ..] if letter.is_letter() => none  // Another variable, such as $FPS.
    ['$', 'F', ..] => (:frame(1), 2)
    else => if rest.starts_with("<UDIM>") { (:tile, 6) } else { none }
  }
}

pub type Comparison =
  | covered          // It's one of the sequence's files, or is within one of its folders.
  | ruled_out(Size)  // Nor is any other key that has the same first so many bytes.

pub fn Sequence.compare(self, key: [u8]) -> Comparison {
  if not key.starts_with(@prefix) { return :ruled_out(@prefix.size) }

  // A number can be followed by more digits, so this tracks every place where a part could end.
  var starts: List<Size> = [@prefix.size], last_read: Size = 0
  for part in @parts {
    var ends = List<Size>()
    for start in starts {
      first_digit = start + Int(key.get(start) == '-')
      digits_end = key.skip(first_digit, digits)
      last_read = max(last_read, digits_end)
      for end in first_digit + 1..=digits_end {
        if not part.placeholder.accepts(key[start..end]) { continue }
        shared_size = key[end..].common_prefix(part.suffix).size
        last_read = max(last_read, end + shared_size)
        if shared_size == part.suffix.size { ends.push_unique(end + shared_size) }
      }
    }

    starts = ends
  }

  if starts.is_empty() { :ruled_out(last_read + 1) } else { :covered }
}

// `number` is one or more digits, perhaps after a minus sign.
fn Placeholder.accepts(self, number: [u8]) -> Bool {
  match self {
    :tile => number.size == 4 and number >= "1001".bytes
    :frame(width) => {
      magnitude = number.strip_prefix("-") else number
      if number[0] == '-' and magnitude.all(digit => digit == '0') { return false }
      is_padded = magnitude.size > 1 and magnitude[0] == '0'
      number.size == width or (number.size > width and not is_padded)
    }
  }
}
