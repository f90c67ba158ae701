// Which assets the command says are missing, and which listings it refuses.
import server/scenarios { CommandResult, read_file_bytes, run_command, write_file }
import ../samples { chunk, scene_of, strings }
import ./setup { failure, move_shot, relink_shot, shot, shot_listing, with_tool, write_inputs }

test "move prints each missing asset once, and still writes the scene" with scenarios {
  with_tool(() => {
    write_file("shot.scene", scene_of([
      strings([`P:\show\tex\wood.exr`, `P:\show\fire.####.vdb`, `D:\mine.exr`, "d:/MINE.exr"]),
      chunk("TEXT", `"P:/show/fire.####.vdb" "/mnt/show/other.exr"`),
    ]))

    expect run_command(move_shot) == CommandResult {
      exit_code: 1,
      stdout: "/mnt/show/fire.####.vdb\nD:\\mine.exr\n",
      stderr: "moved 3 of 6 paths; 2 assets are missing\n",
    }

    expect run_command("list moved.scene").stdout.lines().size == 6
  })
}

test "a sequence is found in a folder whose real name looks like a pattern" with scenarios {
  with_tool(() => {
    folder = each("take #2", "take # 2")
    write_file("shot.scene", shot("P:\\show\\{folder}\\fire.####.vdb"))
    write_file("files", "/mnt/show/{folder}/fire.0001.vdb\n")
    expect run_command(move_shot)
      == CommandResult { stderr: "moved 1 of 1 path; 0 assets are missing\n" }
  })
}

test "a numbered take isn't found by another take" with scenarios {
  with_tool(() => {
    write_inputs(
      [
        strings(["/s/take #2.mov", "/s/take #3.mov", "/s/a.#.exr", "/s/b.##5.exr"]),
        chunk("TEXT", `file "/s/v#1/fire.####.vdb" "/s/v#2/fire.####.vdb"`),
      ],
      map_lines: [],
      listed: [
        "/s/take 12.mov", "/s/take #3.mov", "/s/a.7.exr", "/s/b.075.exr", "/s/v11/fire.0001.vdb",
        "/s/v#2/fire.0001.vdb",
      ],
    )

    expect run_command(move_shot) == CommandResult {
      exit_code: 1,
      stdout: "/s/take #2.mov\n/s/v#1/fire.####.vdb\n",
      stderr: "moved 0 of 6 paths; 2 assets are missing\n",
    }
  })
}

test "each kind of pattern is only found by a number that it could stand for" with scenarios {
  with_tool(() => {
    write_inputs(
      [
        strings([
          "/s/a.####.exr", "/s/b.####.exr", "/s/c.<UDIM>.tx", "/s/d.%04d.vdb", "/s/$F_DIR/e.abc",
        ]),
      ],
      map_lines: [],
      listed: [
        "/s/a.-012.exr", "/s/b.-000.exr", "/s/c.1000.tx", "/s/d.12345.vdb", "/s/1_DIR/e.abc",
      ],
    )

    outcome = run_command(move_shot)
    expect outcome.exit_code == 1 and outcome.stdout == "/s/b.####.exr\n/s/c.<UDIM>.tx\n"
  })
}

test "all the digits after $F are its width" with scenarios {
  with_tool(() => {
    write_inputs(
      [
        strings([
          "/s/a.$F04.bgeo", "/s/b.$F04.bgeo", "/s/c.$F10.bgeo", "/s/d.$F10.bgeo", "/s/e.$F00.bgeo",
        ]),
      ],
      map_lines: [],
      listed: [
        "/s/a.0001.bgeo", "/s/b.14.bgeo", "/s/c.0000000012.bgeo", "/s/d.10.bgeo", "/s/e.7.bgeo",
      ],
    )

    expect run_command(move_shot) == CommandResult {
      exit_code: 1,
      stdout: "/s/b.$F04.bgeo\n/s/d.$F10.bgeo\n",
      stderr: "moved 0 of 5 paths; 2 assets are missing\n",
    }
  })
}

test "on a drive or a share, a pattern and text that looks like it are two assets" with scenarios {
  with_tool(() => {
    write_inputs(
      [
        strings([`P:\s.<UDIM>.tx`, `P:\s.<udim>.tx`, "p:/S.<UDIM>.TX", `P:\s.<Udim>.tx`]),
        chunk("TEXT", `file "\\\\nas\\l\\f.%04D.exr" "\\\\nas\\l\\f.%04d.exr"`),
      ],
      map_lines: [],
      listed: [],
    )

    outcome = run_command(move_shot)
    expect outcome.exit_code == 1
    expect outcome.stdout.lines()
      == [`P:\s.<UDIM>.tx`, `P:\s.<udim>.tx`, `\\nas\l\f.%04D.exr`, `\\nas\l\f.%04d.exr`]
    expect outcome.stderr == "moved 0 of 6 paths; 4 assets are missing\n"
  })
}

test "a backslash under / is part of a name, in the scene and in the listing" with scenarios {
  with_tool(() => {
    write_inputs(
      [
        strings([
          `/mnt/show\a.exr`,
          "/mnt/show/a.exr",
          `/mnt/show/b\c.exr`,
          "/mnt/show/b/c.exr",
          "/mnt/show/b",
          "/mnt/show/d.exr",
        ]),
        chunk("TEXT", `file "/mnt/show\\d.exr" "P:/lib\\e.exr"`),
      ],
      map_lines: [],
      listed: ["/mnt/show/a.exr", `/mnt/show/b\c.exr`, `P:\lib/e.exr`],
    )

    outcome = run_command(move_shot)
    expect outcome.exit_code == 1
    expect outcome.stdout.lines() == [
      `/mnt/show\a.exr`,
      "/mnt/show/b/c.exr",
      "/mnt/show/b",
      "/mnt/show/d.exr",
      `/mnt/show\d.exr`,
    ]
  })
}

test "a long path and its short form find each other in the listing" with scenarios {
  with_tool(() => {
    write_inputs(
      [strings([`P:\show\a.exr`, `\\nas\lib\b.<UDIM>.tx`, `\\?\Q:\c.exr`])],
      map_lines: [],
      listed: [`\\?\P:\show\a.exr`, `\\?\UNC\nas\lib\b.1001.tx`, `q:\C.exr`],
    )

    expect run_command(move_shot)
      == CommandResult { stderr: "moved 0 of 3 paths; 0 assets are missing\n" }
  })
}

test "a listing of relative paths is refused, and not taken for an empty one" with scenarios {
  with_tool(() => {
    write_file("files", "\n./tex/wood.exr\n")
    expect run_command(each(move_shot, relink_shot))
      == failure("files: line 2: expected an absolute path")
    expect read_file_bytes("moved.scene") is none
  })
}

test "a listing from find -print0 is refused, and not taken for one long path" with scenarios {
  with_tool(() => {
    write_file("files", shot_listing.replace("\n", "\0"))
    expect run_command(move_shot) == failure("files: line 1: expected an absolute path")
  })
}

test "a mistake in the listing is reported before one in the scene" with scenarios {
  with_tool(() => {
    write_file("files", "wood.exr\n")
    write_file("cut.scene", shot()[..50])
    expect run_command(each(move_shot, relink_shot).replace("shot.", each("cut.", "absent.")))
      == failure("files: line 1: expected an absolute path")
  })
}

test "damage inside a scene is reported once the listing has no mistake" with scenarios {
  with_tool(() => {
    write_file("shot.scene", scene_of([chunk("TEXT", "file \"/s/a.exr\n")]))
    write_file("files", "/s/a.exr\ntex/b.exr\n")
    expect run_command(move_shot) == failure("files: line 2: expected an absolute path")

    write_file("files", "/s/a.exr\n")
    expect run_command(move_shot)
      == failure("shot.scene: byte 38: a quoted string isn't closed by the end of its line")
  })
}
