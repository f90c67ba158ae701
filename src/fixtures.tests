// Makes the program's own values from a test's text.
import io
import ./assets { Asset, AssetList, Assets, Uses }
import ./candidates { RelinkFolders, Wanted }
import ./hashing { Hasher }
import ./mappings { Mappings, NameCase }
import ./paths { Location }

pub const usual_hasher = Hasher { seed: 0x1234_5678_9abc }

pub fn location_of(path: Str) -> Location {
  Location.of(path) else panic("the test's paths have roots")
}

pub fn mappings_of(text: Str, name_case: NameCase = :as_written) -> Mappings {
  var mappings = Mappings(name_case)
  for line in text.lines() { mappings.add_line(line) }
  mappings
}

pub fn assets_of(used: [Text], hasher: Hasher = usual_hasher) -> AssetList {
  var uses = Uses(hasher), assets = Assets(hasher, [[]])
  for at, path in used { uses.add(0, path, at, is_moved: false) }
  assets.add(edit uses)
  assets.take_list()
}

// The test has to provide a disk.
pub fn listing_of(listed: [Text]) -> io.File {
  io.save("listing", listed.join("\n"), durable: false)
  io.open("listing")
}

pub fn folders_of(paths: [Text]) -> RelinkFolders {
  var folders = RelinkFolders()
  for path in paths { expect folders.add(path) }
  folders
}

// Wants candidates for just one asset.
pub fn wanted_of(path: Str, folders: [Text]) -> Wanted {
  var wanted = Wanted(folders_of(folders))
  wanted.add(1, Asset { path: path.bytes, location: location_of(path) })
  wanted
}
