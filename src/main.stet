// The command line, its files and its messages.
import cli
import io
import system
import unix { Stderr }
import ./assets { AssetList }
import ./candidates { Folders }
import ./hashing { Hasher }
import ./mappings { Mappings, NameCase }
import ./missing
import ./output
import ./relinking { Plan }
import ./relinks { Relinks }
import ./rewrite
import ./scene

// Finds the file paths in a scene, and rewrites them for another workstation.
type Command =
  // write a copy of a scene with its paths moved, and print the missing assets
  | move(scene: cli.File, Move)
  | list(scene: cli.File)  // print each path in a scene, after its offset

data Move {
  map: cli.File,       // the folder mappings, a line of FROM => TO for each
  listing: cli.File,   // the other workstation's files, an absolute path on each line
  out: cli.File,       // where to write the moved scene
  relink: List<Text>,  // relink missing assets to files that the listing has in this folder
  lower_case: Bool,    // put a moved path's own names in lower case, but not variables or patterns
}

Command is cli.Cli

Move is cli.Cli {
  map as "-m --map FILE",
  listing as "-l --listing FILE",
  out as "-o --out FILE",
  relink as "--relink FOLDER"
}

// Nothing is written but by the save that's whole or not at all.
claim never uses files except [files.read, output.save, output.Output.add, output.Output.rewrite]

const exit_assets_missing = 1
const exit_failed = 2

data BadLine { file: Text, number: Int, message: Text }
data OutputIsInput {}
data BadRelinkFolder {}
data ReportLost {}

fn list(scene_path: Path) {
  file = io.open(scene_path)
  io.with_stdout(print => file.fail_if_changed(() => {
    _ = scene.walk(file, event => {
      if event is :path(found) { print(concat(["{found.start}\t", found.path, "\n"])) }
    })
  }))
}

fn move(scene_path: Path, options: Move) -> u8 {
  relink_folders = read_relink_folders(options.relink)
  out_path = options.out.path()
  for input in [scene_path, options.map.path(), options.listing.path()] {
    if io.is_same_file(out_path, input) { fail OutputIsInput {} }
  }

  folders = read_mappings(options.map.path(), if options.lower_case { :lower } else { :as_written })
  listing = io.open(options.listing.path())
  hasher = Hasher.random()
  var assets = AssetList(), plan = Plan {}, has_read_listing = false
  {
    file = io.open(scene_path)
    output.save(out_path, (edit out) => if relink_folders.is_empty() {
      assets =
        file.fail_if_changed(() => rewrite.move_paths(file, folders, Relinks(), hasher, edit out))
      has_read_listing = true
      plan.missing = read_listing(listing, () => missing.find(assets, listing, hasher))
    } else {
      // What's written depends on the listing, so the scene is read both before and after that.
      file.fail_if_changed(() => {
        assets = rewrite.find_assets(file, folders, hasher)
        has_read_listing = true
        plan = read_listing(listing, () => {
          relinking.plan(assets, relink_folders, listing, hasher, listing.stat().kind is :file)
        })

        _ = rewrite.move_paths(file, folders, plan.relinks, hasher, edit out)
      })
    })
  } catch problem {
    // The listing is read after the scene, but a mistake in it is reported first.
    if not has_read_listing {
      _ = read_listing(listing, () => missing.find(AssetList(), listing, hasher))
    }

    fail problem
  }

  // Paths needn't be UTF-8, so they're written as bytes.
  var has_lost_line = false
  for verdict in plan.verdicts {
    if Stderr.write(verdict.line()) is :failed(_) { has_lost_line = true }
  }

  io.with_stdout(print => for path in plan.missing { print(concat([path, "\n"])) })
  io.print_error(summary(assets, plan, is_relinking: not relink_folders.is_empty()))
  if has_lost_line { fail ReportLost {} }
  if plan.missing.is_empty() { 0 } else { exit_assets_missing }
}

fn summary(assets: AssetList, plan: Plan, is_relinking: Bool) -> Text {
  uses = assets.uses.with_noun("path", "paths")
  relinked = plan.verdicts.count(verdict => verdict.outcome is :relinked(_))
  middle = if is_relinking { "relinked {relinked.with_noun("asset", "assets")}; " } else { "" }
  count = plan.missing.size.with_noun("asset is", "assets are")
  "moved {assets.moved_uses.with_commas()} of {uses}; {middle}{count} missing"
}

fn read_listing<T: Owned>(
  listing: io.File,
  read_it: fn() -> T fails missing.BadListing | io.Error,
) -> T {
  read_unchanged(listing, read_it) catch missing.BadListing(bad) {
    fail BadLine {
      file: listing.name,
      number: bad.line_number,
      message: "expected an absolute path",
    }
  }
}

fn read_relink_folders(arguments: [Text]) -> Folders {
  var folders = Folders()
  for argument in arguments {
    if not folders.add(system.raw_name_bytes(argument)) { fail BadRelinkFolder {} }
  }

  folders
}

fn read_mappings(path: Path, name_case: NameCase) -> Mappings {
  var folders = Mappings(name_case), number = 0
  file = io.open(path)
  read_unchanged(file, () => file.reader().each_line(line => {
    number += 1
    folders.add_line(line) catch problem {
      fail BadLine { file: "{path}", number, message: problem.message }
    }
  }))

  folders
}

// Fails if the file changes meanwhile. It may also be a pipe, which can't.
fn read_unchanged<T: Owned, E>(file: io.File, read_it: fn() -> T fails E | io.Error) -> T {
  if file.stat().kind is :file { file.fail_if_changed(read_it) } else { read_it() }
}

fn run(command: Command) -> u8 {
  match command {
    :move(scene_file, options) => move(scene_file.path(), options)
    :list(scene_file) => {
      list(scene_file.path())
      0
    }
  }
}

fn main() -> u8 {
  command = cli.read<Command>("scenemove", reject_repeats: true) catch e { return cli.report(e) }
  run(command) catch e {
    scene_name = match command {
      :move(file, _) | :list(file) => "{file}"
    }

    message = match e {
      io.Error(failure) => failure.unquoted()
      BadLine(line) => "{line.file}: line {line.number}: {line.message}"
      OutputIsInput(_) => "--out names one of the inputs"
      BadRelinkFolder(_) => "--relink needs an absolute path"
      ReportLost(_) => "some of the report of relinking couldn't be written"
      scene.Damaged(damage) => "{scene_name}: byte {damage.at}: {damage.problem.message}"
      rewrite.PathTooLong(path) =>
        "{scene_name}: byte {path.at}: the moved path is too long to store"
    }

    io.report(exit_failed, "scenemove: {system.unquoted_line(message)}")
  }
}
