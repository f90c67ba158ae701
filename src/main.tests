// These tests run the real main on a simulated machine.
import random
import server/scenarios { CommandResult, read_file_bytes, run_command, write_file }
import ./plain
import ./samples { any_form, any_mappings, any_path, any_scene, mappings_text }
import ./command/setup { failure, lower_shot, move_shot, shot, with_tool }

test "list prints each path after its offset" with scenarios {
  with_tool(() => {
    expect run_command("list shot.scene")
      == CommandResult { stdout: "48\tP:\\show\\tex\\wood.exr\n" }
  })
}

test "list says why it can't read a scene" with scenarios {
  with_tool(() => {
    write_file("cut.scene", shot()[..50])
    expect run_command("list cut.scene")
      == failure("cut.scene: byte 0: a chunk runs past the end of what holds it")
    expect run_command("list absent") == failure("absent: no such file or folder")
  })
}

test "move writes the moved scene, and leaves the original" with scenarios {
  with_tool(() => {
    expect run_command(move_shot)
      == CommandResult { stderr: "moved 1 of 1 path; 0 assets are missing\n" }
    expect read_file_bytes("moved.scene") == shot("/mnt/show/tex/wood.exr")
    expect read_file_bytes("shot.scene") == shot()
  })
}

test "the whole command does what the plain versions do" (seed: u32) with scenarios {
  (command, lower_case) = each((move_shot, false), (lower_shot, true))
  var rng = random.new(seed)
  bytes = any_scene(edit rng)
  folders = any_mappings(edit rng).map(it => {
    plain.Mapping { from: any_form(edit rng, it.from), to: any_form(edit rng, it.to) }
  })

  found = plain.paths_in(bytes).map(path => path.string.utf8_lossy())
  used = found.map(path => plain.moved(path, folders, lower_case) else copy path)
  listed = used.filter(_ => rng.below(2) == 0).map(path => path.replace("####", "0012"))
  absent = plain.missing(used, listed)
  moved_count = found.count(path => plain.moved(path, folders) is not none)
  with_tool(() => {
    write_file("shot.scene", bytes)
    write_file("map", mappings_text(folders))
    write_file("files", listed.join("\n"))
    outcome = run_command(command)
    expect outcome.stdout == absent.map(path => "{path}\n").join("")
    expect outcome.exit_code == min(absent.size, 1)
    expect outcome.stderr.starts_with("moved {moved_count} of {found.size} path")
    expect read_file_bytes("moved.scene")
      == plain.moved_scene(bytes, folders, lower_case: lower_case)
  })
}

test "the whole command relinks as the plain versions do" (seed: u32) with scenarios {
  (command, lower_case) = each((move_shot, false), (lower_shot, true))
  var rng = random.new(seed)
  bytes = any_scene(edit rng)
  folders = any_mappings(edit rng)
  found = plain.paths_in(bytes).map(path => path.string.utf8_lossy())
  used = found.map(path => plain.moved(path, folders, lower_case) else copy path)
  listed = List.filled_by(rng.below(6), _ => "{any_path(edit rng, max_names: 3)}/F.0012.exr")
  expected = plain.relinked(used, listed, ["/", "p:/"])
  moved_count = found.count(path => plain.moved(path, folders) is not none)
  with_tool(() => {
    write_file("shot.scene", bytes)
    write_file("map", mappings_text(folders))
    write_file("files", listed.join("\n"))
    outcome = run_command("{command} --relink / --relink p:/")
    expect outcome.stdout == expected.missing.map(path => "{path}\n").join("")
    expect outcome.exit_code == min(expected.missing.size, 1)
    report = expected.report.join("")
    expect outcome.stderr.starts_with("{report}moved {moved_count} of {found.size} path")
    expect read_file_bytes("moved.scene")
      == plain.moved_scene(bytes, folders, expected.winners, lower_case)
  })
}

test "a second map, listing or output is refused, in any spelling" with scenarios {
  (name, first) = each(("map", "map"), ("listing", "files"), ("out", "moved.scene"))
  option = each("--{name} ", "--{name}=", "-{name[..1]} ", "-{name[..1]}")
  with_tool(() => {
    write_file("other", "")
    for command in [move_shot, "move shot.scene -m map -l files -o moved.scene --relink /"] {
      for value in [first, "other"] {
        outcome = run_command("{command} {option}{value}")
        expect outcome.exit_code == 2 and outcome.stdout == ""
        expect outcome.stderr.contains("--{name}")
        expect read_file_bytes("moved.scene") is none and read_file_bytes("other") == "".bytes
      }
    }
  })
}
