// The different paths that a scene uses. A scene repeats them often, so each is only mapped once.
import ./listing { Listing }
import ./mappings { Mappings }
import ./paths { Location }

pub type Assets {
  mappings: read Mappings,
  moved_paths: Map<List<u8>, List<u8>?> = Map(),  // In the order of their first use.
  pub readonly uses: Size = 0,
  pub readonly moved_uses: Size = 0,
}

pub fn Assets.new(mappings: Mappings) -> Assets { Assets { mappings } }

// Notes a use of a path, and calls `replace` with the new one if a mapping matches.
pub fn Assets.add_use<E>(edit self, path: [u8], replace: fn([u8]) fails E) {
  @uses += 1
  if @moved_paths.get_or_insert_by(path, () => @mappings.move(path)) is some(moved) {
    @moved_uses += 1
    replace(moved)
  }
}

// The paths of the moved scene that aren't in the listing. Each place is named once, as it was
// spelled first.
pub fn Assets.missing(self, listing: Listing) -> List<List<u8>> {
  var missing = List<List<u8>>(), reported = Set<List<u8>>()
  for original, moved in @moved_paths {
    path = moved else original
    location = Location.of(path) else panic("a path has a root, before a move and after it")
    if not listing.has(location) and reported.add(location.key()) { missing.push(path) }
  }

  missing
}
