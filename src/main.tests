// These tests run the real main on a simulated machine.
import server/scenarios { CommandResult, run_command, write_file }
import ./samples { chunk, group, scene_of, strings }

fn shot() -> List<u8> {
  scene_of([
    group([strings(["wood", `P:\show\tex\wood.exr`])]),
    chunk("GEOM", strings([`P:\show\tex\wood.exr`])),
  ])
}

fn with_tool(steps: fn()) {
  scenarios.run(main, autostart: false, files: [("shot.scene", shot())], steps)
}

fn failure(message: Str) -> CommandResult {
  CommandResult { exit_code: 2, stderr: "scenemove: {message}\n" }
}

test "list prints each path after its offset" with scenarios {
  with_tool(() => {
    expect run_command("list shot.scene")
      == CommandResult { stdout: "48\tP:\\show\\tex\\wood.exr\n" }
  })
}

test "list says why it can't read a scene" with scenarios {
  with_tool(() => {
    write_file("cut.scene", shot()[..50])
    expect run_command("list cut.scene")
      == failure("cut.scene: byte 0: a chunk runs past the end of what holds it")
    expect run_command("list absent") == failure("absent: no such file or folder")
  })
}
