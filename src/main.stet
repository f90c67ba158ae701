// The command line, its files and its messages.
import cli
import io
import system
import ./scene
import ./window { Window }

// Finds the file paths in a scene, and rewrites them for another workstation.
type Command =
  | list(scene: cli.File)  // print each path in a scene, after its offset

Command is cli.Cli

const exit_failed = 2

fn list(scene_path: Path) {
  file = io.open(scene_path)
  var input = Window(file)
  io.with_stdout(print => file.fail_if_changed(() => scene.walk(edit input, event => {
    if event is :path(found) { print(concat(["{found.start}\t", found.path, "\n"])) }
  })))
}

fn report_failure(message: Str) -> u8 {
  io.report(exit_failed, "scenemove: {system.unquoted_line(message)}")
}

fn main() -> u8 {
  :list(scene_file) = cli.read<Command>("scenemove") catch e { return cli.report(e) }
  list(scene_file.path()) catch e {
    return report_failure(match e {
      io.Error(failure) => failure.unquoted()
      scene.Damaged(damage) => "{scene_file}: byte {damage.at}: {damage.problem.message}"
    })
  }

  0
}
