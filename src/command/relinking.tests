// What `--relink` writes and reports.
import io
import random
import unix { Stderr }
import server/scenarios { CommandResult, read_file_bytes, run_command, write_file }
import ../main
import ../plain
import ../samples { chunk, scene_of, strings }
import ./setup { failure, move_shot, relink_shot, shot_map, with_tool, write_inputs }

test "missing assets are relinked, in every use and with their patterns" with scenarios {
  with_tool(() => {
    geometry = chunk("GEOM", strings([`C:\Users\ana\logo.png`]))
    write_inputs(
      [
        strings([`P:\Show\Hero\Skin.<UDIM>.TX`, `P:\show\hero\hero.abc`, `C:\Users\ana\logo.png`]),
        chunk("TEXT", `file "P:\\show\\cache\\smoke.%04d.vdb" "c:/users/ana/LOGO.png"`),
        geometry,
      ],
      map_lines: [shot_map],
      listed: [
        "/mnt/show/hero/skin.1001.tx",
        "/mnt/show/hero/skin.1002.tx",
        "/mnt/show/villain/Skin.1001.TX",
        "/mnt/show/old/hero/hero.abc",
        "/mnt/show/hero/hero.abc",
        `/mnt/show/from "ana"/logo.png`,
        "/mnt/show/fx/cache/smoke.0001.vdb",
        "/mnt/show/fx/cache/smoke.0002.vdb",
        "/mnt/show/old/cache/smoke.1.vdb",
      ],
    )

    outcome = run_command("{move_shot} --relink /mnt/show")
    expect outcome.exit_code == 0 and outcome.stdout == ""
    expect outcome.stderr.lines() == [
      "relinked /mnt/show/Hero/Skin.<UDIM>.TX => /mnt/show/hero/skin.<UDIM>.tx",
      `relinked C:\Users\ana\logo.png => /mnt/show/from "ana"/logo.png`,
      "relinked /mnt/show/cache/smoke.%04d.vdb => /mnt/show/fx/cache/smoke.%04d.vdb",
      "moved 3 of 5 paths; relinked 3 assets; 0 assets are missing",
    ]

    expect read_file_bytes("moved.scene") == scene_of([
      strings([
        "/mnt/show/hero/skin.<UDIM>.tx",
        "/mnt/show/hero/hero.abc",
        `/mnt/show/from "ana"/logo.png`,
      ]),
      chunk("TEXT", `file "/mnt/show/fx/cache/smoke.%04d.vdb" "/mnt/show/from \"ana\"/logo.png"`),
      geometry,
    ])
  })
}

test "a tied asset stays as the mappings left it" with scenarios {
  with_tool(() => {
    write_inputs(
      [strings([`P:\show\oak\tex\wood.exr`, `P:\show\oak\tex\bark.exr`])],
      map_lines: [shot_map],
      listed: [
        "/lib/oak/old/wood.exr", "/lib/ash/tex/wood.exr", "/lib/elm/TEX/wood.exr",
        "/lib/ash/tex/bark.exr", "/lib/Oak/Tex/bark.exr",
      ],
    )

    outcome = run_command(relink_shot)
    expect outcome.exit_code == 1 and outcome.stdout == "/mnt/show/oak/tex/wood.exr\n"
    expect outcome.stderr.lines() == [
      "tied /mnt/show/oak/tex/wood.exr: 2 candidates",
      "relinked /mnt/show/oak/tex/bark.exr => /lib/Oak/Tex/bark.exr",
      "moved 2 of 2 paths; relinked 1 asset; 1 asset is missing",
    ]

    expect read_file_bytes("moved.scene")
      == scene_of([strings(["/mnt/show/oak/tex/wood.exr", "/lib/Oak/Tex/bark.exr"])])
  })
}

test "--relink may be repeated, and only looks in its folders" with scenarios {
  with_tool(() => {
    write_inputs(
      [strings(["/old/a.exr", "/old/b.exr", "/old/c.exr", "/old/d.exr"])],
      map_lines: [shot_map],
      listed: [
        "/lib/tex/a.exr", "/lib/textures/b.exr", "/Lib/tex/c.exr", "/in/x/d.exr",
        "/trash/old/d.exr",
      ],
    )

    outcome = run_command("{move_shot} --relink /lib/tex --relink /in/ --relink /in/x")
    expect outcome.exit_code == 1 and outcome.stdout == "/old/b.exr\n/old/c.exr\n"
    expect outcome.stderr.lines() == [
      "relinked /old/a.exr => /lib/tex/a.exr",
      "relinked /old/d.exr => /in/x/d.exr",
      "moved 0 of 4 paths; relinked 2 assets; 2 assets are missing",
    ]
  })
}

test "the summary says so when nothing can be relinked" with scenarios {
  with_tool(() => {
    write_inputs(
      [strings(["/world/hero/body", "/old/maps.fbm/", "/old/####/part.vdb", "/old/e.exr"])],
      map_lines: [shot_map],
      listed: ["/lib/hero/body", "/lib/maps.fbm", "/lib/0001/part.vdb", "/lib/a\tb/e.exr"],
    )

    expect run_command("{move_shot} --relink /") == CommandResult {
      exit_code: 1,
      stdout: "/world/hero/body\n/old/maps.fbm/\n/old/####/part.vdb\n/old/e.exr\n",
      stderr: "moved 0 of 4 paths; relinked 0 assets; 4 assets are missing\n",
    }
  })
}

test "a sequence is one candidate however it's spelled, and isn't mapped again" with scenarios {
  with_tool(() => {
    write_inputs(
      [chunk("TEXT", `file "/mnt/show/plate.$F4.exr"`)],
      map_lines: [`/mnt/show => P:\show`, `Q:\Lib => R:\gone`],
      listed: [`Q:\Lib\Plate.1001.EXR`, `\\?\q:\lib\plate.1002.exr`, "q:/LIB/plate.1003.exr"],
    )

    outcome = run_command("{move_shot} --relink q:/lib")
    expect outcome.exit_code == 0 and outcome.stdout == ""
    expect outcome.stderr.lines() == [
      `relinked P:\show\plate.$F4.exr => Q:\Lib\Plate.$F4.EXR`,
      "moved 1 of 1 path; relinked 1 asset; 0 assets are missing",
    ]

    expect read_file_bytes("moved.scene")
      == scene_of([chunk("TEXT", `file "Q:\\Lib\\Plate.$F4.EXR"`)])
  })
}

test "relinking reads all of a width, and puts it back as written" with scenarios {
  with_tool(() => {
    write_inputs([strings(["/old/Smoke.$F04.vdb"])], map_lines: [], listed: [
      "/lib/smoke.0012.vdb", "/lib/old/smoke.14.vdb",
    ])

    outcome = run_command(relink_shot)
    expect outcome.exit_code == 0 and outcome.stdout == ""
    expect outcome.stderr.starts_with("relinked /old/Smoke.$F04.vdb => /lib/smoke.$F04.vdb\n")
    expect read_file_bytes("moved.scene") == scene_of([strings(["/lib/smoke.$F04.vdb"])])
  })
}

test "relinking replaces a whole path, so it keeps a pattern but can drop a variable"
    with scenarios {
  with_tool(() => {
    write_inputs([strings(["/old/$SHOT/a.$F4.exr"])], map_lines: [], listed: ["/lib/a.0001.exr"])
    outcome = run_command(relink_shot)
    expect outcome.exit_code == 0 and outcome.stdout == ""
    expect outcome.stderr.starts_with("relinked /old/$SHOT/a.$F4.exr => /lib/a.$F4.exr\n")
    expect run_command("list moved.scene") == CommandResult { stdout: "28\t/lib/a.$F4.exr\n" }
  })
}

test "a pattern and text that looks like it each have a line in the report" with scenarios {
  with_tool(() => {
    write_inputs([strings([`P:\old\f.$f4.exr`, `P:\old\f.$F4.exr`])], map_lines: [], listed: [
      `Q:\a\f.$f4.exr`,
    ])

    outcome = run_command("{move_shot} --relink Q:/")
    expect outcome.exit_code == 0 and outcome.stdout == ""
    expect outcome.stderr.lines() == [
      `relinked P:\old\f.$f4.exr => Q:\a\f.$f4.exr`,
      `relinked P:\old\f.$F4.exr => Q:\a\f.$F4.exr`,
      "moved 0 of 2 paths; relinked 2 assets; 0 assets are missing",
    ]
  })
}

test "a relative folder to relink to is refused" with scenarios {
  with_tool(() => {
    expect run_command("{move_shot} --relink /lib --relink lib")
      == failure("--relink needs an absolute path")
    expect read_file_bytes("moved.scene") is none
  })
}

// Standard error, on a disk that's full whenever one of these lines comes.
data FullAtTimes { lost: List<Text> }

FullAtTimes is Stderr {
  fn write(self, bytes: [u8]) -> Stderr.write {
    if @lost.any(line => bytes.contains(line)) { :failed(:full) } else { Stderr.write(bytes) }
  }
}

fn main_that_loses_lines() -> u8 {
  lost = io.read_text("lost") catch _ { panic("the test writes this file") }
  with Stderr = FullAtTimes { lost: lost.lines().map(line => copy line) } { main.main() }
}

test "losing any line of the report is an error, and loses nothing else" (seed: u32)
    with scenarios {
  var rng = random.new(seed)
  used = List.filled_by(rng.below(5), i => "/old/{i}.exr")

  // Each asset is missing, relinked or tied.
  listed =
    used.flat_map(path => List.filled_by(rng.below(3), copy_number => "/lib/{copy_number}{path}"))
  expected = plain.relinked(used, listed, ["/lib"])
  lost = expected.report.filter(_ => rng.below(3) == 0)
  bytes = scene_of([strings(used.map(path => path[..]))])
  scenarios.run(main_that_loses_lines, autostart: false, () => {
    write_file("shot.scene", bytes)
    write_file("map", "")
    write_file("files", listed.join("\n"))
    write_file("lost", lost.join("") + each("", "moved 0 of"))
    outcome = run_command(relink_shot)
    expect outcome.exit_code == if lost.is_empty() { min(expected.missing.size, 1) } else { 2 }
    expect outcome.stderr.starts_with(expected.report.filter(line => not lost.has(line)).join(""))
    expect outcome.stdout == expected.missing.map(path => "{path}\n").join("")
    expect read_file_bytes("moved.scene") == plain.moved_scene(bytes, [], expected.winners)
  })
}
