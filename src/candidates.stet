// The places in the listing that a missing asset could be relinked to.
import ./assets { Asset, AssetId }
import ./frames
import ./lines
import ./model/places { key_of }
import ./model/sequences { template_of }
import ./file_names { FileNameId, FileNames }
import ./paths { Location }

// The folders that `--relink` names, by their keys.
pub type RelinkFolders { keys: List<List<u8>> = [] }

pub fn RelinkFolders.new() -> RelinkFolders { RelinkFolders {} }

// Returns false if the folder isn't an absolute path.
pub fn RelinkFolders.add(edit self, folder: [u8]) -> Bool {
  claim result == (places.root_size(folder) > 0 and places.is_printable(folder))
  claim @keys == if result { old @keys + [key_of(folder)] } else { old @keys }

  if paths.has_control_character(folder) { return false }
  location = Location.of(folder) else return false
  @keys.push(location.key())
  true
}

pub fn RelinkFolders.is_empty(self) -> Bool { @keys.is_empty() }

fn RelinkFolders.contain(self, key: [u8]) -> Bool {
  @keys.any(folder => key.size > folder.size and key.starts_with(folder))
}

pub type Candidate { pub readonly path: List<u8> }
  claim places.is_path(@path)

// A candidate for every asset that has this name. `place` is its key.
pub data Offer { name: FileNameId, place: List<u8>, candidate: Candidate }

// The assets to find candidates for, and where to look.
pub type Wanted {
  folders: RelinkFolders,
  names: FileNames = FileNames(),
  pub readonly by_name: List<List<AssetId>> = [],
}

pub fn Wanted.new(take folders: RelinkFolders) -> Wanted { Wanted { folders } }

// Leaves out an asset that's never relinked.
pub fn Wanted.add(edit self, id: AssetId, asset: Asset) {
  name = @names.add(name_to_try(asset) else return)
  @by_name.grow_to(name + 1, [])
  @by_name[name].push(id)
}

fn name_to_try(asset: Asset) -> [u8]? {
  location = asset.location
  name = try location.last_name()
  ends_in_slash =
    asset.path.ends_with("/") or (location.root is not :posix and asset.path.ends_with(`\`))
  has_pattern_in_folder = frames.first_pattern_start(location) is some(at)
    and at < location.root.size + location.folder_names().size
  if not name.has('.') or ends_in_slash or has_pattern_in_folder { none } else { name }
}

spec fn is_inside(path: [u8], folders: RelinkFolders) -> Bool {
  any folder in folders.keys { folder.is_prefix_of(key_of(path)) and folder != key_of(path) }
}

spec fn is_present(path: [u8], batch: [u8]) -> Bool {
  any line in lines.all_in(batch) {
    places.root_size(line) > 0 and template_of(path).is_covered_by(key_of(line))
  }
}

spec fn Offer.is_sound(self, folders: RelinkFolders, batch: [u8]) -> Bool {
  path = @candidate.path
  is_inside(path, folders) and is_present(path, batch) and @place == key_of(path)
}

// What a batch of the listing's lines offers, in their order.
pub simd fn Wanted.offers_in(self, batch: [u8]) -> List<Offer> {
  // However the names match, no candidate is missing or outside the folders.
  claim every offer in result { offer.is_sound(@folders, batch) }

  var offers = List<Offer>(), listed = Location(), offered = Location(), at: Size = 0
  if @by_name.is_empty() { return offers }
  while lines.next(batch, edit at) is some(line) {
    invariant every later in lines.from(batch, at) { lines.all_in(batch).has(later) }

    if not listed.read(line) or not @folders.contain(listed.key()) { continue }
    listed_name = listed.last_name() else continue
    folder = line.strip_suffix(listed_name) else continue
    for name, spelled in @names.matches(listed_name, listed.root) {
      path = concat([folder, spelled])
      if not paths.is_path(path) or not offered.read(path) { continue }
      if @folders.contain(offered.key()) and frames.is_covered(offered, listed.key()) {
        offers.push(Offer { name, place: offered.key(), candidate: Candidate { path } })
      }
    }
  }

  offers
}
