// Finds the candidates whose folders are most like an asset's, without comparing it with each.
part proofs/ranking

import ./candidates { Candidate }
import ./paths { Location }

// A trail is a path's folder names in small letters, from the file upward. Each ends in a `/`.
pub data Ranked { trail: List<u8>, candidate: Candidate }

// It's sorted, so the trails that start alike are together.
pub type Ranking { pub readonly sorted: List<Ranked> }
  claim are_sorted(@sorted)

pub fn Ranking.of(all: [Candidate]) -> Ranking {
  claim result.sorted.size == all.size
  claim every ranked in result.sorted { all.has(ranked.candidate) }
  claim every candidate in all {
    any ranked in result.sorted { ranked.candidate == candidate }
  }

  var sorted = all.map(candidate => Ranked { trail: trail_of(candidate.path), candidate })
  sorted.sort_by(ranked => ranked.trail[..])
  Ranking { sorted }
}

pub fn trail_of(path: [u8]) -> List<u8> {
  location = Location.of(path) else panic("assets and candidates have roots")
  var trail = List<u8>()
  for name in reverse location.folder_names().split('/').list() {
    if not name.is_empty() { trail.extend(concat([name.lower_ascii(), "/"])) }
  }

  trail
}

// Whether it shares every name with the start of the trail that any of the others does.
pub spec fn Ranked.is_closest(self, others: [Ranked], trail: [u8]) -> Bool {
  every at, byte in trail {
    if byte == '/' and any other in others { trail[..at + 1].is_prefix_of(other.trail) } {
      trail[..at + 1].is_prefix_of(@trail)
    }
  }
}

// Returns all the candidates that share the most names with the start of the trail.
pub fn Ranking.closest(self, trail: [u8]) -> [Ranked] {
  claim result == @sorted.filter(ranked => ranked.is_closest(@sorted, trail))
  claim (result == []) == (@sorted == [])

  var closest = @sorted[..]
  spec var shared = 0
  for at, byte in trail {
    invariant 0 <= shared <= at and (shared == 0 or trail[shared - 1] == '/')
    invariant closest == sharing(@sorted, trail[..shared])
    invariant (closest == []) == (@sorted == [])

    if byte != '/' { continue }
    closer = starting_with(closest, trail[..at + 1])
    proof longer_start_narrows(@sorted, trail[..shared], trail[..at + 1])
    if closer.is_empty() { break }
    closest = closer
    spec shared = at + 1
  }

  prove every ranked in @sorted {
    ranked.is_closest(@sorted, trail) == trail[..shared].is_prefix_of(ranked.trail)
  }

  closest
}

fn starting_with(sorted: [Ranked], names: [u8]) -> [Ranked] {
  from sorted
  proved require are_sorted(sorted)
  claim result == sharing(sorted, names) and are_sorted(result)

  start = sorted.partition_point(ranked => ranked.trail < names)
  end = start + sorted[start..].partition_point(ranked => ranked.trail.starts_with(names))
  proof run_is_kept(sorted, start, end, ranked => names.is_prefix_of(ranked.trail))
  sorted[start..end]
}
