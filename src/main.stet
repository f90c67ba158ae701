// The command line, its files and its messages.
import cli
import file_changes
import io
import system
import ./assets { Assets }
import ./hashing { Hasher }
import ./listing { Listing }
import ./mappings { Mappings }
import ./rewrite
import ./scene

// Finds the file paths in a scene, and rewrites them for another workstation.
type Command =
  // write a copy of a scene with its paths moved, and print the missing assets
  | move(scene: cli.File, Move)
  | list(scene: cli.File)  // print each path in a scene, after its offset

data Move {
  map: cli.File,      // the folder mappings, a line of FROM => TO for each
  listing: cli.File,  // the other workstation's files, an absolute path on each line
  out: cli.File,      // where to write the moved scene
}

Command is cli.Cli

Move is cli.Cli {
  map as "-m --map FILE", listing as "-l --listing FILE", out as "-o --out FILE"
}

const exit_assets_missing = 1
const exit_failed = 2

data BadLine { file: Text, number: Int, message: Text }
data OutputIsInput {}

fn list(scene_path: Path) {
  file = io.open(scene_path)
  io.with_stdout(print => file.fail_if_changed(() => {
    scene.walk(file, event => {
      if event is :path(found) { print(concat(["{found.start}\t", found.path, "\n"])) }
    })
  }))
}

fn move(scene_path: Path, options: Move) -> u8 {
  out_path = options.out.path()
  for input in [scene_path, options.map.path(), options.listing.path()] {
    if io.is_same_file(out_path, input) { fail OutputIsInput {} }
  }

  folders = read_mappings(options.map.path())
  available = read_listing(options.listing.path())
  hasher = Hasher.random()
  var assets = Assets(hasher)
  file = io.open(scene_path)
  file_changes.save_by_writer(out_path, (edit out) => {
    assets = file.fail_if_changed(() => rewrite.move_paths(file, folders, hasher, edit out))
  })

  missing = assets.missing(available)
  io.with_stdout(print => for path in missing { print(concat([path, "\n"])) })
  uses = assets.uses.with_noun("path", "paths")
  absent = missing.size.with_noun("asset is", "assets are")
  io.print_error("moved {assets.moved_uses.with_commas()} of {uses}; {absent} missing")
  if missing.is_empty() { 0 } else { exit_assets_missing }
}

fn read_mappings(path: Path) -> Mappings {
  var folders = Mappings()
  each_numbered_line(path, (number, line) => folders.add_line(line) catch problem {
    fail BadLine { file: "{path}", number, message: problem.message }
  })

  folders
}

fn read_listing(path: Path) -> Listing {
  var builder = listing.Builder()
  each_numbered_line(path, (number, line) => builder.add_line(line) catch problem {
    fail BadLine { file: "{path}", number, message: problem.message }
  })

  builder.finish()
}

fn each_numbered_line<E>(path: Path, handle: fn(Int, [u8]) fails E) {
  var number = 0
  io.reader(path).each_line(line => {
    number += 1
    handle(number, line)
  })
}

fn run(command: Command) -> u8 {
  match command {
    :move(scene_file, options) => move(scene_file.path(), options)
    :list(scene_file) => {
      list(scene_file.path())
      0
    }
  }
}

fn main() -> u8 {
  command = cli.read<Command>("scenemove") catch e { return cli.report(e) }
  run(command) catch e {
    scene_name = match command {
      :move(file, _) | :list(file) => "{file}"
    }

    message = match e {
      io.Error(failure) => failure.unquoted()
      BadLine(line) => "{line.file}: line {line.number}: {line.message}"
      OutputIsInput(_) => "--out names one of the inputs"
      scene.Damaged(damage) => "{scene_name}: byte {damage.at}: {damage.problem.message}"
      rewrite.PathTooLong(path) =>
        "{scene_name}: byte {path.at}: the moved path is too long to store"
    }

    io.report(exit_failed, "scenemove: {system.unquoted_line(message)}")
  }
}
