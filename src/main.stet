// The command line, its files and its messages.
import cli
import io
import system
import ./assets { AssetList }
import ./hashing { Hasher }
import ./mappings { Mappings }
import ./missing
import ./output
import ./relinks { Relinks }
import ./rewrite
import ./scene

// Finds the file paths in a scene, and rewrites them for another workstation.
type Command =
  // write a copy of a scene with its paths moved, and print the missing assets
  | move(scene: cli.File, Move)
  | list(scene: cli.File)  // print each path in a scene, after its offset

data Move {
  map: cli.File,      // the folder mappings, a line of FROM => TO for each
  listing: cli.File,  // the other workstation's files, an absolute path on each line
  out: cli.File,      // where to write the moved scene
}

Command is cli.Cli

Move is cli.Cli {
  map as "-m --map FILE", listing as "-l --listing FILE", out as "-o --out FILE"
}

// Nothing is written but by the save that's whole or not at all.
claim never uses files except [files.read, output.save, output.Output.add, output.Output.rewrite]

const exit_assets_missing = 1
const exit_failed = 2

data BadLine { file: Text, number: Int, message: Text }
data OutputIsInput {}

fn list(scene_path: Path) {
  file = io.open(scene_path)
  io.with_stdout(print => file.fail_if_changed(() => {
    _ = scene.walk(file, event => {
      if event is :path(found) { print(concat(["{found.start}\t", found.path, "\n"])) }
    })
  }))
}

fn move(scene_path: Path, options: Move) -> u8 {
  out_path = options.out.path()
  for input in [scene_path, options.map.path(), options.listing.path()] {
    if io.is_same_file(out_path, input) { fail OutputIsInput {} }
  }

  folders = read_mappings(options.map.path())
  listing = io.open(options.listing.path())
  hasher = Hasher.random()
  var assets = AssetList(), absent = List<List<u8>>(), has_read_listing = false
  {
    file = io.open(scene_path)
    output.save(out_path, (edit out) => {
      assets =
        file.fail_if_changed(() => rewrite.move_paths(file, folders, Relinks(), hasher, edit out))
      has_read_listing = true
      absent = find_missing(assets, listing, hasher)
    })
  } catch problem {
    // The listing is read last, but a mistake in it is reported first.
    if not has_read_listing { _ = find_missing(AssetList(), listing, hasher) }
    fail problem
  }

  io.with_stdout(print => for path in absent { print(concat([path, "\n"])) })
  uses = assets.uses.with_noun("path", "paths")
  count = absent.size.with_noun("asset is", "assets are")
  io.print_error("moved {assets.moved_uses.with_commas()} of {uses}; {count} missing")
  if absent.is_empty() { 0 } else { exit_assets_missing }
}

fn find_missing(assets: AssetList, listing: io.File, hasher: Hasher) -> List<List<u8>> {
  read_unchanged(
    listing,
    () => missing.find(assets, listing, hasher),
  ) catch missing.BadListing(bad) {
    fail BadLine {
      file: listing.name,
      number: bad.line_number,
      message: "expected an absolute path",
    }
  }
}

fn read_mappings(path: Path) -> Mappings {
  var folders = Mappings(), number = 0
  file = io.open(path)
  read_unchanged(file, () => file.reader().each_line(line => {
    number += 1
    folders.add_line(line) catch problem {
      fail BadLine { file: "{path}", number, message: problem.message }
    }
  }))

  folders
}

// Fails if the file changes meanwhile. It may also be a pipe, which can't.
fn read_unchanged<T: Owned, E>(file: io.File, read_it: fn() -> T fails E | io.Error) -> T {
  if file.stat().kind is :file { file.fail_if_changed(read_it) } else { read_it() }
}

fn run(command: Command) -> u8 {
  match command {
    :move(scene_file, options) => move(scene_file.path(), options)
    :list(scene_file) => {
      list(scene_file.path())
      0
    }
  }
}

fn main() -> u8 {
  command = cli.read<Command>("scenemove") catch e { return cli.report(e) }
  run(command) catch e {
    scene_name = match command {
      :move(file, _) | :list(file) => "{file}"
    }

    message = match e {
      io.Error(failure) => failure.unquoted()
      BadLine(line) => "{line.file}: line {line.number}: {line.message}"
      OutputIsInput(_) => "--out names one of the inputs"
      scene.Damaged(damage) => "{scene_name}: byte {damage.at}: {damage.problem.message}"
      rewrite.PathTooLong(path) =>
        "{scene_name}: byte {path.at}: the moved path is too long to store"
    }

    io.report(exit_failed, "scenemove: {system.unquoted_line(message)}")
  }
}
