// Tells which spellings of a path are one asset, so that a list can name each asset once.
part proofs/identity

import ./frames
import ./model/sequences { Template }
import ./paths { Location }

// Two paths are one asset just when these are equal. A key won't do, since on a drive or a share
// `$F4` and the plain text `$f4` have the same one.
pub type Identity { key: List<u8>, pattern_starts: List<Size> }

pub fn Identity.of(location: Location) -> Identity {
  claim result.is_of(frames.template_of(location))

  path = location.normal()
  var pattern_starts = List<Size>()
  for at, byte in path {
    invariant pattern_starts == cased_starts(frames.template_of(location), at)

    // A run of hashes has no case, so the key tells it from plain text.
    if byte is '%' | '$' | '<' and frames.starts_with_pattern(path[at..]) {
      pattern_starts.push(at)
    }
  }

  Identity { key: location.key(), pattern_starts }
}
