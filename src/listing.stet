// Some of the other workstation's files, kept so that any path can be searched for among them.
import ./frames { Sequence }
import ./paths { Location }

// The keys are sorted, so that a folder's files, or a sequence's, are side by side.
pub type Listing { pub readonly keys: List<List<u8>> }

pub type Builder { pub readonly keys: List<List<u8>> = [] }

pub fn Builder.new() -> Builder { Builder {} }

pub fn Builder.add_key(edit self, take key: List<u8>) { @keys.push(key) }

pub fn Builder.finish(take self) -> Listing {
  claim is_permutation(result.keys, @keys)

  var keys = take @keys
  keys.sort_by(key => key[..])
  Listing { keys }
}

// Whether the location is listed, or is a folder or a sequence of which something is.
pub fn Listing.has(self, location: Location) -> Bool {
  claim if result {
    any key in @keys { frames.template_of(location).is_covered_by(key) }
  }

  if not @starting_with(location.key()).is_empty() { return true }
  sequence = Sequence.of(location) else return false

  // Passing over whole runs matters when each frame is a folder of many files.
  var keys = @starting_with(sequence.prefix)
  while not keys.is_empty() {
    :ruled_out(size) = sequence.compare(keys[0]) else return true
    keys = keys[first_run_size(keys, size)..]
  }

  false
}

// How many keys have the same first `size` bytes as the first key. Most runs are short, so the
// search widens from the front.
fn first_run_size(keys: [List<u8>], size: Size) -> Size {
  start = keys[0].first_items(size)
  var limit = 1
  while limit < keys.size and keys[limit].first_items(size) == start { limit *= 2 }
  keys.first_items(limit).partition_point(key => key.first_items(size) == start)
}

fn Listing.starting_with(self, prefix: [u8]) -> [List<u8>] {
  claim every key in result { @keys.has(key) }
  claim if result.last() is some(key) { prefix.is_prefix_of(key) }

  rest = @keys[@keys.partition_point(key => key.less(prefix))..]
  rest[..rest.partition_point(key => key.starts_with(prefix))]
}
