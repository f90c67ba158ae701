// How the command moves paths by a map.
import server/scenarios { CommandResult, read_file_bytes, run_command, write_file }
import ../samples { chunk, scene_of, strings }
import ./setup { failure, move_shot, shot_map, with_tool, write_inputs }

test "mapping a folder to itself repairs its backslashes" with scenarios {
  with_tool(() => {
    write_inputs(
      [strings([`/mnt/show\a.exr`]), chunk("TEXT", `file "/mnt\\show\\tex\\b.####.exr"`)],
      map_lines: ["/mnt/show => /mnt/show"],
      listed: ["/mnt/show/a.exr", "/mnt/show/tex/b.1001.exr"],
    )

    expect run_command(move_shot)
      == CommandResult { stderr: "moved 2 of 2 paths; 0 assets are missing\n" }
    expect read_file_bytes("moved.scene")
      == scene_of([strings(["/mnt/show/a.exr"]), chunk("TEXT", `file "/mnt/show/tex/b.####.exr"`)])
  })
}

test "a long path moves as its short form does, and stays as written if that does" with scenarios {
  with_tool(() => {
    write_inputs(
      [
        strings([
          `\\?\P:\show\a.exr`,
          "//?/p:/show/tex/b.####.exr",
          `\\?\unc\nas\lib\..\c.exr`,
          `\\?\P:\shows\d.exr`,
          `P:\shows\d.exr`,
        ]),
        chunk("TEXT", `file "Q:\\e.exr" "\\\\?\\Volume{1}\\show\\a.exr"`),
      ],
      map_lines: [
        `P:\show => /mnt/show`,
        `\\?\P:\show\tex => /fast/tex`,
        `\\nas\lib => /mnt/lib`,
        `Q:\ => \\?\R:\deep`,
      ],
      listed: ["/mnt/show/a.exr", "/fast/tex/b.1001.exr", "/mnt/lib/c.exr", `R:\deep\e.exr`],
    )

    outcome = run_command(move_shot)
    expect outcome.exit_code == 1
    expect outcome.stdout.lines() == [`\\?\P:\shows\d.exr`, `\\?\Volume{1}\show\a.exr`]
    expect read_file_bytes("moved.scene") == scene_of([
      strings([
        "/mnt/show/a.exr",
        "/fast/tex/b.####.exr",
        "/mnt/lib/c.exr",
        `\\?\P:\shows\d.exr`,
        `P:\shows\d.exr`,
      ]),
      chunk("TEXT", `file "\\\\?\\R:\\deep\\e.exr" "\\\\?\\Volume{1}\\show\\a.exr"`),
    ])
  })
}

test "a long path and its short form can't be mapped to different places" with scenarios {
  with_tool(() => {
    write_file("map", [`P:\show => /mnt/show`, `\\?\P:\show => /mnt/other`].join("\n"))
    expect run_command(move_shot)
      == failure("map: line 2: this folder is already mapped to somewhere else")
  })
}

test "a bad mapping is reported with its line" with scenarios {
  with_tool(() => {
    write_file("map", "# Textures\ntex => /mnt/tex\n")
    expect run_command(move_shot)
      == failure("map: line 2: each side of a mapping has to be an absolute path")
    expect read_file_bytes("moved.scene") is none
  })
}

test "a path is mapped once, by the longest mapping of whole names" with scenarios {
  with_tool(() => {
    write_inputs(
      [
        strings([`P:\show\tex\a.tx`, `P:\show\textures\b.tx`]),
        strings([`P:\show\tex\..\geo\c.abc`, `P:\showreel\d.mov`]),
      ],
      map_lines: [`P:\show\tex => /fast`, `P:\show => /mnt/show`, "/fast => /again"],
      listed: [],
    )

    outcome = run_command(move_shot)
    expect outcome.exit_code == 1
    expect outcome.stdout.lines()
      == ["/fast/a.tx", "/mnt/show/textures/b.tx", "/mnt/show/geo/c.abc", `P:\showreel\d.mov`]
  })
}

test "CR alone doesn't end a line of a map, so a comment goes on past it" with scenarios {
  with_tool(() => {
    write_inputs([strings([`P:\show\a.exr`])], map_lines: ["# Studio\r{shot_map}"], listed: [
      "/mnt/show/a.exr",
    ])
    outcome = run_command(move_shot)
    expect outcome.exit_code == 1 and outcome.stdout.lines() == [`P:\show\a.exr`]
  })
}
