// The two commands and their command line. command/ has the other tests of the whole program.
import server/scenarios { CommandResult, read_file_bytes, run_command, write_file }
import ./samples { chunk, group, scene_of, strings }
import ./command/setup { failure, move_shot, shot, with_tool }

test "list prints each path after its offset" with scenarios {
  with_tool(() => {
    expect run_command("list shot.scene")
      == CommandResult { stdout: "48\tP:\\show\\tex\\wood.exr\n" }
  })
}

test "list passes over a string with a closing NUL, and a share that isn't escaped" with scenarios {
  with_tool(() => {
    write_file("shot.scene", scene_of([
      group([strings(["/s/a.exr", "/s/b.exr\0"])]),
      chunk("GEOM", `"/s/c.exr"`),
      chunk("TEXT", `f "\\\\n\\d" "\\n\e" # "/f"` + "\n"),
    ]))

    expect run_command("list shot.scene")
      == CommandResult { stdout: "40\t/s/a.exr\n98\t\\\\n\\d\n" }
  })
}

test "list says why it can't read a scene" with scenarios {
  with_tool(() => {
    write_file("cut.scene", shot()[..50])
    expect run_command("list cut.scene")
      == failure("cut.scene: byte 0: a chunk runs past the end of what holds it")
    expect run_command("list absent") == failure("absent: no such file or folder")
  })
}

test "move writes the moved scene, and leaves the original" with scenarios {
  with_tool(() => {
    expect run_command(move_shot)
      == CommandResult { stderr: "moved 1 of 1 path; 0 assets are missing\n" }
    expect read_file_bytes("moved.scene") == shot("/mnt/show/tex/wood.exr")
    expect read_file_bytes("shot.scene") == shot()
  })
}

test "a second map, listing or output is refused, in any spelling" with scenarios {
  (name, first) = each(("map", "map"), ("listing", "files"), ("out", "moved.scene"))
  option = each("--{name} ", "--{name}=", "-{name[..1]} ", "-{name[..1]}")
  with_tool(() => {
    write_file("other", "")
    for command in [move_shot, "move shot.scene -m map -l files -o moved.scene --relink /"] {
      for value in [first, "other"] {
        outcome = run_command("{command} {option}{value}")
        expect outcome.exit_code == 2 and outcome.stdout == ""
        expect outcome.stderr.contains("--{name}")
        expect read_file_bytes("moved.scene") is none and read_file_bytes("other") == "".bytes
      }
    }
  })
}
