// File names, and the listed names that stand for them if case is ignored outside patterns.
import ./crowds { Crowd }
import ./frames { Part, Sequence }
import ./paths { Location, Root }

// Names that only differ in case, outside their patterns, have one number.
pub type FileNameId = Size

// Each shape has the first name that was added for it.
pub type FileNames { spellings: Map<Shape, List<u8>> = Map(), crowd: Crowd = Crowd() }

// A name in small letters, cut at its patterns. That tells `%04d` from the plain text `%04D`.
data Shape { prefix: List<u8>, parts: List<Part> = [] }

// A way to read a listed name as far as `end`, and that much of it with the patterns put back.
data Reading { end: Size, spelled: List<u8> }

pub fn FileNames.new() -> FileNames { FileNames {} }

pub fn FileNames.add(edit self, name: [u8]) -> FileNameId {
  location = Location.of_name(name)
  shape = if Sequence.of(location) is some(sequence) {
    Shape { prefix: sequence.prefix, parts: sequence.parts }
  } else {
    Shape { prefix: location.key() }
  }

  new_id = @spellings.size
  id = @spellings.position_or_insert(shape, location.normal())
  if id == new_id { @crowd.add(id, location) }
  id
}

// Returns each name that a listed one stands for, and the listed one with its patterns put back.
pub fn FileNames.matches(self, name: [u8], root: Root) -> Map<FileNameId, List<u8>> {
  listed = Location.of_name(name)
  var found = Map<FileNameId, List<u8>>()
  @crowd.each_match(
    listed.key(),
    ids => for id in ids {
      if @put_back(id, listed, root) is some(spelled) { found.put(id, spelled) }
    },
  )

  found
}

fn FileNames.put_back(self, id: FileNameId, listed: Location, root: Root) -> List<u8>? {
  shape = @spellings.key_at(id)
  (name, key) = (listed.normal(), listed.key())

  // A number can be followed by more digits, so this tracks every place where a part could end.
  var readings: List<Reading> = [
    Reading { end: shape.prefix.size, spelled: name[..shape.prefix.size] },
  ]
  for part in shape.parts {
    for reading in readings.take() {
      written = @spellings.value_at(id)[reading.spelled.size..][..part.pattern.size()]
      part.pattern.each_end(key, reading.end, pattern_end => {
        end = pattern_end + part.suffix.size

        // Under `/`, a pattern only stands for itself in its own case.
        fits = key[pattern_end..].starts_with(part.suffix)
          and not (root is :posix and only_differ_in_case(name[reading.end..pattern_end], written))
        if fits and not readings.any(other => other.end == end) {
          spelled = concat([reading.spelled, written, name[pattern_end..end]])
          readings.push(Reading { end, spelled })
        }
      })
    }
  }

  var whole = (try readings.pop()).spelled
  _ = whole.pop()  // A location ends in a slash.
  whole
}

fn only_differ_in_case(a: [u8], b: [u8]) -> Bool { a != b and a.equals_no_case_ascii(b) }
