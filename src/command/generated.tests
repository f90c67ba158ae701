// Compares the whole command with the plain versions, on generated scenes.
import random
import server/scenarios { read_file_bytes, run_command, write_file }
import ../plain
import ../samples { any_form, any_mappings, any_path, any_scene, mappings_text }
import ./setup { lower_shot, move_shot, with_tool }

data Case { scene: List<u8>, mappings: List<plain.Mapping>, lower_case: Bool }

fn Case.paths(self) -> List<Text> { plain.paths_in(@scene).map(path => path.string.utf8_lossy()) }

fn Case.mapped_paths(self) -> List<Text> {
  @paths().map(path => plain.moved(path, @mappings, @lower_case) else copy path)
}

fn Case.check(self, listed: [Text], relink_folders: [Text]) {
  expected = plain.relinked(@mapped_paths(), listed, relink_folders)
  paths = @paths()
  moved_count = paths.count(path => plain.moved(path, @mappings) is not none)
  command = if @lower_case { lower_shot } else { move_shot }
  options = relink_folders.map(folder => " --relink {folder}").join("")
  with_tool(() => {
    write_file("shot.scene", @scene)
    write_file("map", mappings_text(@mappings))
    write_file("files", listed.join("\n"))
    outcome = run_command("{command}{options}")
    expect outcome.stdout == expected.missing.map(path => "{path}\n").join("")
    expect outcome.exit_code == min(expected.missing.size, 1)
    report = expected.report.join("")
    expect outcome.stderr.starts_with("{report}moved {moved_count} of {paths.size} path")
    expect read_file_bytes("moved.scene")
      == plain.moved_scene(@scene, @mappings, expected.winners, @lower_case)
  })
}

test "the whole command does what the plain versions do" (seed: u32) with scenarios {
  var rng = random.new(seed)
  scene = any_scene(edit rng)
  mappings = any_mappings(edit rng).map(it => {
    plain.Mapping { from: any_form(edit rng, it.from), to: any_form(edit rng, it.to) }
  })

  case = Case { scene, mappings, lower_case: each(false, true) }
  present = case.mapped_paths().filter(_ => rng.below(2) == 0)
  case.check(present.map(path => path.replace("####", "0012")), relink_folders: [])
}

test "the whole command relinks as the plain versions do" (seed: u32) with scenarios {
  var rng = random.new(seed)
  scene = any_scene(edit rng)
  case = Case { scene, mappings: any_mappings(edit rng), lower_case: each(false, true) }
  listed = List.filled_by(rng.below(6), _ => "{any_path(edit rng, max_names: 3)}/F.0012.exr")
  case.check(listed, relink_folders: ["/", "p:/"])
}
