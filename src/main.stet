// The command line, its files and its messages.
import cli
import io
import system
import unix { Stderr }
import ./candidates { RelinkFolders }
import ./inputs { BadLine, ListingFile }
import ./mappings { NameCase }
import ./moving { Results, Request }
import ./output
import ./rewrite
import ./scene

// Finds the file paths in a scene, and rewrites them for another workstation.
type Command =
  // write a copy of a scene with its paths moved, and print the missing assets
  | move(scene: cli.File, Move)
  | list(scene: cli.File)  // print each path in a scene, after its offset

data Move {
  map: cli.File,       // the folder mappings, a line of FROM => TO for each
  listing: cli.File,   // the other workstation's files, an absolute path on each line
  out: cli.File,       // where to write the moved scene
  relink: List<Text>,  // relink missing assets to files that the listing has in this folder
  lower_case: Bool,    // put a moved path's own names in lower case, but not variables or patterns
}

Command is cli.Cli

Move is cli.Cli {
  map as "-m --map FILE",
  listing as "-l --listing FILE",
  out as "-o --out FILE",
  relink as "--relink FOLDER"
}

// Nothing is written but by the save that's whole or not at all.
claim never uses files except [files.read, output.save, output.Output.add, output.Output.rewrite]

const exit_assets_missing = 1
const exit_failed = 2

data OutputIsInput {}
data BadRelinkFolder {}
data ReportLost {}

fn list(scene_path: Path) {
  file = io.open(scene_path)
  io.with_stdout(print => file.fail_if_changed(() => {
    _ = scene.walk(file, event => {
      if event is :path(found) { print(concat(["{found.start}\t", found.path, "\n"])) }
    })
  }))
}

fn move(scene_path: Path, options: Move) -> u8 {
  request = read_request(scene_path, options)
  var listing = ListingFile.open(options.listing.path())
  results = request.carry_out(edit listing)
  print_results(results)
  if results.missing.is_empty() { 0 } else { exit_assets_missing }
}

fn read_request(scene_path: Path, options: Move) -> Request {
  relink_folders = read_relink_folders(options.relink)
  out_path = options.out.path()
  for input in [scene_path, options.map.path(), options.listing.path()] {
    if io.is_same_file(out_path, input) { fail OutputIsInput {} }
  }

  name_case: NameCase = if options.lower_case { :lower } else { :as_written }
  mappings = inputs.read_mappings(options.map.path(), name_case)
  Request { scene_path, out_path, mappings, relink_folders }
}

fn read_relink_folders(arguments: [Text]) -> RelinkFolders {
  var folders = RelinkFolders()
  for argument in arguments {
    if not folders.add(system.raw_name_bytes(argument)) { fail BadRelinkFolder {} }
  }

  folders
}

// Paths needn't be UTF-8, so they're written as bytes. If a verdict's line is lost, the rest is
// still printed before this fails.
fn print_results(results: Results) {
  var has_lost_line = false
  for verdict in results.verdicts else [] {
    if Stderr.write(verdict.line()) is :failed(_) { has_lost_line = true }
  }

  io.with_stdout(print => for path in results.missing { print(concat([path, "\n"])) })
  io.print_error(results.summary())
  if has_lost_line { fail ReportLost {} }
}

fn run(command: Command) -> u8 {
  match command {
    :move(scene_file, options) => move(scene_file.path(), options)
    :list(scene_file) => {
      list(scene_file.path())
      0
    }
  }
}

fn main() -> u8 {
  command = cli.read<Command>("scenemove", reject_repeats: true) catch e { return cli.report(e) }
  run(command) catch e {
    scene_name = match command {
      :move(file, _) | :list(file) => "{file}"
    }

    message = match e {
      io.Error(failure) => failure.unquoted()
      BadLine(line) => "{line.file}: line {line.number}: {line.message}"
      OutputIsInput(_) => "--out names one of the inputs"
      BadRelinkFolder(_) => "--relink needs an absolute path"
      ReportLost(_) => "some of the report of relinking couldn't be written"
      scene.Damaged(damage) => "{scene_name}: byte {damage.at}: {damage.problem.message}"
      rewrite.PathTooLong(path) =>
        "{scene_name}: byte {path.at}: the moved path is too long to store"
    }

    io.report(exit_failed, "scenemove: {system.unquoted_line(message)}")
  }
}
