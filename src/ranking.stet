// Finds the candidates whose folders are most like an asset's, without comparing it with each.
import ./candidates { Candidate }
import ./paths { Location }

// A trail is a path's folder names in small letters, from the file upward. Each ends in a `/`.
pub data Ranked { trail: List<u8>, candidate: Candidate }

// It's sorted, so the trails that start alike are together.
pub type Ranking { sorted: List<Ranked> }

pub fn Ranking.of(all: [Candidate]) -> Ranking {
  var sorted = all.map(candidate => Ranked { trail: trail_of(candidate.path), candidate })
  sorted.sort_by(ranked => ranked.trail[..])
  Ranking { sorted }
}

pub fn trail_of(path: [u8]) -> List<u8> {
  location = Location.of(path) else panic("assets and candidates have roots")
  var trail = List<u8>()
  for name in reverse location.folder_names().split('/').list() {
    if not name.is_empty() { trail.extend(concat([name.lower_ascii(), "/"])) }
  }

  trail
}

// Returns all the candidates that share the most names with the start of the trail.
pub fn Ranking.closest(self, trail: [u8]) -> [Ranked] {
  var closest = @sorted[..]
  for at, byte in trail {
    if byte != '/' { continue }
    closer = starting_with(closest, trail[..at + 1])
    if closer.is_empty() { break }
    closest = closer
  }

  closest
}

fn starting_with(sorted: [Ranked], names: [u8]) -> [Ranked] {
  from sorted

  rest = sorted[sorted.partition_point(ranked => ranked.trail < names)..]
  rest[..rest.partition_point(ranked => ranked.trail.starts_with(names))]
}
