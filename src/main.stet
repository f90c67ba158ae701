// The command line, its files and its messages.
import cli
import file_changes
import io
import system
import ./assets { Assets }
import ./mappings { Mappings }
import ./rewrite
import ./scene
import ./window { Window }

// Finds the file paths in a scene, and rewrites them for another workstation.
type Command =
  | move(scene: cli.File, Move)  // write a copy of a scene with its paths moved
  | list(scene: cli.File)        // print each path in a scene, after its offset

data Move {
  map: cli.File,  // the folder mappings, a line of FROM => TO for each
  out: cli.File,  // where to write the moved scene
}

Command is cli.Cli
Move is cli.Cli { map as "-m --map FILE", out as "-o --out FILE" }

const exit_failed = 2

data BadLine { file: Text, number: Int, message: Text }
data OutputIsInput {}

fn list(scene_path: Path) {
  file = io.open(scene_path)
  var input = Window(file)
  io.with_stdout(print => file.fail_if_changed(() => scene.walk(edit input, event => {
    if event is :path(found) { print(concat(["{found.start}\t", found.path, "\n"])) }
  })))
}

fn move(scene_path: Path, options: Move) {
  out_path = options.out.path()
  for input in [scene_path, options.map.path()] {
    if io.is_same_file(out_path, input) { fail OutputIsInput {} }
  }

  folders = read_mappings(options.map.path())
  var assets = Assets(folders)
  file = io.open(scene_path)
  file_changes.save_by_writer(out_path, (edit out) => {
    file.fail_if_changed(() => rewrite.move_paths(file, edit assets, edit out))
  })

  io.print_error("moved {assets.moved_uses} of {assets.uses.with_noun("path", "paths")}")
}

fn read_mappings(path: Path) -> Mappings {
  var folders = Mappings(), number = 0
  io.reader(path).each_line(line => {
    number += 1
    folders.add_line(line) catch problem {
      fail BadLine { file: "{path}", number, message: problem.message }
    }
  })

  folders
}

fn run(command: Command) {
  match command {
    :move(scene_file, options) => move(scene_file.path(), options)
    :list(scene_file) => list(scene_file.path())
  }
}

fn main() -> u8 {
  command = cli.read<Command>("scenemove") catch e { return cli.report(e) }
  run(command) catch e {
    scene_name = match command {
      :move(file, _) | :list(file) => "{file}"
    }

    message = match e {
      io.Error(failure) => failure.unquoted()
      BadLine(line) => "{line.file}: line {line.number}: {line.message}"
      OutputIsInput(_) => "--out names one of the inputs"
      scene.Damaged(damage) => "{scene_name}: byte {damage.at}: {damage.problem.message}"
      rewrite.PathTooLong(path) =>
        "{scene_name}: byte {path.at}: the moved path is too long to store"
    }

    return io.report(exit_failed, "scenemove: {system.unquoted_line(message)}")
  }

  0
}
