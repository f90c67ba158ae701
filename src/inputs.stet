// Reads the map and the listing, and says which line of either is wrong.
import io
import ./assets { AssetList }
import ./hashing { Hasher }
import ./mappings { Mappings, NameCase }
import ./missing

pub data BadLine { file: Text, number: Int, message: Text }

pub fn read_mappings(path: Path, name_case: NameCase) -> Mappings {
  var mappings = Mappings(name_case), number = 0
  file = io.open(path)
  read_unchanged(file, () => file.reader().each_line(line => {
    number += 1
    mappings.add_line(line) catch problem {
      fail BadLine { file: "{path}", number, message: problem.message }
    }
  }))

  mappings
}

// The listing is too large to keep, so it isn't read until the scene's paths are known.
pub type ListingFile { file: io.File, is_unread: Bool = true }

pub fn ListingFile.open(path: Path) -> ListingFile { ListingFile { file: io.open(path) } }

pub fn ListingFile.read<T: Owned>(
  edit self,
  read_it: fn(io.File) -> T fails missing.BadListing | io.Error,
) -> T {
  @is_unread = false
  read_unchanged(@file, () => read_it(@file)) catch missing.BadListing(bad) {
    fail BadLine { file: @file.name, number: bad.line_number, message: "expected an absolute path" }
  }
}

// Reads the listing just for its mistakes. It may be a pipe, so this never reads it a second time.
pub fn ListingFile.check_if_unread(edit self) {
  if @is_unread {
    _ = @read(file => missing.find(AssetList(), file, Hasher.random()))
  }
}

// Fails if the file changes meanwhile. It may also be a pipe, which can't.
fn read_unchanged<T: Owned, E>(file: io.File, read_it: fn() -> T fails E | io.Error) -> T {
  if file.stat().kind is :file { file.fail_if_changed(read_it) } else { read_it() }
}
