// These tests run the real main on a simulated machine.
import file_details
import io
import random
import sim
import server/scenarios {
  CommandResult, check_all_or_nothing, check_concurrent, read_file_bytes, run_command, write_file,
}
import ./plain
import ./samples {
  any_form, any_mappings, any_path, any_scene, chunk, mappings_text, scene_of, strings,
}
import ./command/setup {
  failure, lower_shot, move_shot, relink_shot, shot, shot_listing, shot_map, with_tool,
  write_inputs,
}

test "list prints each path after its offset" with scenarios {
  with_tool(() => {
    expect run_command("list shot.scene")
      == CommandResult { stdout: "48\tP:\\show\\tex\\wood.exr\n" }
  })
}

test "list says why it can't read a scene" with scenarios {
  with_tool(() => {
    write_file("cut.scene", shot()[..50])
    expect run_command("list cut.scene")
      == failure("cut.scene: byte 0: a chunk runs past the end of what holds it")
    expect run_command("list absent") == failure("absent: no such file or folder")
  })
}

test "move writes the moved scene, and leaves the original" with scenarios {
  with_tool(() => {
    expect run_command(move_shot)
      == CommandResult { stderr: "moved 1 of 1 path; 0 assets are missing\n" }
    expect read_file_bytes("moved.scene") == shot("/mnt/show/tex/wood.exr")
    expect read_file_bytes("shot.scene") == shot()
  })
}

test "the whole command does what the plain versions do" (seed: u32) with scenarios {
  (command, lower_case) = each((move_shot, false), (lower_shot, true))
  var rng = random.new(seed)
  bytes = any_scene(edit rng)
  folders = any_mappings(edit rng).map(it => {
    plain.Mapping { from: any_form(edit rng, it.from), to: any_form(edit rng, it.to) }
  })

  found = plain.paths_in(bytes).map(path => path.string.utf8_lossy())
  used = found.map(path => plain.moved(path, folders, lower_case) else copy path)
  listed = used.filter(_ => rng.below(2) == 0).map(path => path.replace("####", "0012"))
  absent = plain.missing(used, listed)
  moved_count = found.count(path => plain.moved(path, folders) is not none)
  with_tool(() => {
    write_file("shot.scene", bytes)
    write_file("map", mappings_text(folders))
    write_file("files", listed.join("\n"))
    outcome = run_command(command)
    expect outcome.stdout == absent.map(path => "{path}\n").join("")
    expect outcome.exit_code == min(absent.size, 1)
    expect outcome.stderr.starts_with("moved {moved_count} of {found.size} path")
    expect read_file_bytes("moved.scene")
      == plain.moved_scene(bytes, folders, lower_case: lower_case)
  })
}

test "the whole command relinks as the plain versions do" (seed: u32) with scenarios {
  (command, lower_case) = each((move_shot, false), (lower_shot, true))
  var rng = random.new(seed)
  bytes = any_scene(edit rng)
  folders = any_mappings(edit rng)
  found = plain.paths_in(bytes).map(path => path.string.utf8_lossy())
  used = found.map(path => plain.moved(path, folders, lower_case) else copy path)
  listed = List.filled_by(rng.below(6), _ => "{any_path(edit rng, max_names: 3)}/F.0012.exr")
  expected = plain.relinked(used, listed, ["/", "p:/"])
  moved_count = found.count(path => plain.moved(path, folders) is not none)
  with_tool(() => {
    write_file("shot.scene", bytes)
    write_file("map", mappings_text(folders))
    write_file("files", listed.join("\n"))
    outcome = run_command("{command} --relink / --relink p:/")
    expect outcome.stdout == expected.missing.map(path => "{path}\n").join("")
    expect outcome.exit_code == min(expected.missing.size, 1)
    report = expected.report.join("")
    expect outcome.stderr.starts_with("{report}moved {moved_count} of {found.size} path")
    expect read_file_bytes("moved.scene")
      == plain.moved_scene(bytes, folders, expected.winners, lower_case)
  })
}

test "--lower-case lowers the names after a mapping's right side, stored or quoted" with scenarios {
  with_tool(() => {
    geometry = chunk("GEOM", strings([`P:\Show\Hero\Skin.TX`]))
    write_inputs(
      [
        strings([`P:\Show\Hero\Skin.TX`, `P:\Show\Hero\Groom\`, "/World/Hero"]),
        chunk("TEXT", `File "p:/SHOW/hero/SKIN.tx" "Q:\\Lib\\Oak.EXR"`),
        geometry,
      ],
      map_lines: [`P:\Show => /Volumes/Show`, `Q:\ => \\NAS\Share`],
      listed: [
        "/Volumes/Show/hero/skin.tx",
        "/Volumes/Show/hero/groom/a.xgen",
        `\\nas\share\LIB\oak.exr`,
      ],
    )

    expect run_command(lower_shot) == CommandResult {
      exit_code: 1,
      stdout: "/World/Hero\n",
      stderr: "moved 4 of 5 paths; 1 asset is missing\n",
    }

    expect read_file_bytes("moved.scene") == scene_of([
      strings(["/Volumes/Show/hero/skin.tx", "/Volumes/Show/hero/groom/", "/World/Hero"]),
      chunk("TEXT", `File "/Volumes/Show/hero/skin.tx" "\\\\NAS\\Share\\lib\\oak.exr"`),
      geometry,
    ])
  })
}

test "paths that come out the same are one asset, whatever the listing has" with scenarios {
  (command, absent) = each((lower_shot, "hero/skin.tx"), (move_shot, "HERO/skin.tx"))
  with_tool(() => {
    write_inputs(
      [
        strings([`P:\Show\Hero\Skin.TX`, `P:\Show\HERO\skin.tx`]),
        chunk("TEXT", `file "C:\\Users\\Ana\\Logo.png"`),
      ],
      map_lines: [shot_map],
      listed: ["/mnt/show/Hero/Skin.TX"],
    )

    expect run_command(command) == CommandResult {
      exit_code: 1,
      stdout: "/mnt/show/{absent}\nC:\\Users\\Ana\\Logo.png\n",
      stderr: "moved 2 of 3 paths; 2 assets are missing\n",
    }
  })
}

test "mappings match before a path is lowered" with scenarios {
  with_tool(() => {
    write_inputs(
      [strings(["/old/Tex/A.exr", "/old/tex/B.exr", "/old/TEX/C.exr", "/Old/tex/D.exr"])],
      map_lines: ["/old => /New", "/old/Tex => /Big", "/old/tex => /small"],
      listed: ["/x/y.exr"],
    )

    expect run_command(lower_shot) == CommandResult {
      exit_code: 1,
      stdout: "/Big/a.exr\n/small/b.exr\n/New/tex/c.exr\n/Old/tex/D.exr\n",
      stderr: "moved 3 of 4 paths; 4 assets are missing\n",
    }
  })
}

test "--lower-case leaves frame patterns, and letters that aren't ASCII" with scenarios {
  with_tool(() => {
    write_inputs(
      [
        strings([`P:\Show\ÉTÉ_V2\[A-Z] Sky.HDR`, `P:\Show\Skin.<UDIM>.TX`]),
        chunk("TEXT", `file "P:\\Show\\Fx\\Dust.$F4.VDB" "P:\\Show\\100%Done.MOV"`),
      ],
      map_lines: [shot_map],
      listed: [
        "/mnt/show/ÉtÉ_v2/[a-z] sky.hdr",
        "/mnt/show/skin.1001.tx",
        "/mnt/show/fx/dust.0012.vdb",
        "/mnt/show/100%done.mov",
      ],
    )

    expect run_command(lower_shot)
      == CommandResult { stderr: "moved 4 of 4 paths; 0 assets are missing\n" }
    expect read_file_bytes("moved.scene") == scene_of([
      strings(["/mnt/show/ÉtÉ_v2/[a-z] sky.hdr", "/mnt/show/skin.<UDIM>.tx"]),
      chunk("TEXT", `file "/mnt/show/fx/dust.$F4.vdb" "/mnt/show/100%done.mov"`),
    ])
  })
}

test "--lower-case leaves variables, which a lookup takes for plain text" with scenarios {
  with_tool(() => {
    write_inputs(
      [
        strings([`P:\Show\$HIPNAME.$OS.$F4.EXR`]),
        chunk("TEXT", `file "P:\\Show\\$SHOT_A\\Fx.${F4}.VDB"`),
        chunk("TEXT", `file "P:\\Show\\Skin.<UVTILE>.TX" "P:\\Show\\A<B\\C$-D.TX"`),
      ],
      map_lines: [shot_map],
      listed: ["/mnt/show/$HIPNAME.$OS.0001.exr", "/mnt/show/skin.u1_v1.tx"],
    )

    outcome = run_command(lower_shot)
    expect outcome.exit_code == 1
    expect outcome.stdout.lines()
      == [`/mnt/show/$SHOT_A/fx.${F4}.vdb`, "/mnt/show/skin.<UVTILE>.tx", "/mnt/show/a<B/c$-d.tx"]
    expect read_file_bytes("moved.scene") == scene_of([
      strings(["/mnt/show/$HIPNAME.$OS.$F4.exr"]),
      chunk("TEXT", `file "/mnt/show/$SHOT_A/fx.${F4}.vdb"`),
      chunk("TEXT", `file "/mnt/show/skin.<UVTILE>.tx" "/mnt/show/a<B/c$-d.tx"`),
    ])
  })
}

test "lower case comes before relinking, and a winner keeps its capitals" with scenarios {
  with_tool(() => {
    write_inputs(
      [
        strings([`P:\Show\Hero\Skin.TX`, `P:\Show\Set\OAK.exr`]),
        chunk("TEXT", `file "P:\\Show\\Fx\\Dust.VDB"`),
      ],
      map_lines: [shot_map],
      listed: [
        "/mnt/show/hero/skin.tx", "/Lib/Hero/Skin.TX", "/Lib/Wood/Oak.EXR", "/Lib/a/dust.vdb",
        "/Lib/b/Dust.vdb",
      ],
    )

    outcome = run_command("{lower_shot} --relink /Lib")
    expect outcome.exit_code == 1 and outcome.stdout == "/mnt/show/fx/dust.vdb\n"
    expect outcome.stderr.lines() == [
      "relinked /mnt/show/set/oak.exr => /Lib/Wood/Oak.EXR",
      "tied /mnt/show/fx/dust.vdb: 2 candidates",
      "moved 3 of 3 paths; relinked 1 asset; 1 asset is missing",
    ]

    expect read_file_bytes("moved.scene") == scene_of([
      strings(["/mnt/show/hero/skin.tx", "/Lib/Wood/Oak.EXR"]),
      chunk("TEXT", `file "/mnt/show/fx/dust.vdb"`),
    ])
  })
}

test "whatever fails, a relinked output is whole or absent" with scenarios {
  with_tool(() => {
    write_file("files", "/lib/wood.exr\n")
    check_all_or_nothing(relink_shot)
  })
}

test "move won't write over an input" with scenarios {
  with_tool(() => {
    expect run_command("move shot.scene -m map -l files -o {each("./shot.scene", "map", "files")}")
      == failure("--out names one of the inputs")
  })
}

test "a second map, listing or output is refused, in any spelling" with scenarios {
  (name, first) = each(("map", "map"), ("listing", "files"), ("out", "moved.scene"))
  option = each("--{name} ", "--{name}=", "-{name[..1]} ", "-{name[..1]}")
  with_tool(() => {
    write_file("other", "")
    for command in [move_shot, "move shot.scene -m map -l files -o moved.scene --relink /"] {
      for value in [first, "other"] {
        outcome = run_command("{command} {option}{value}")
        expect outcome.exit_code == 2 and outcome.stdout == ""
        expect outcome.stderr.contains("--{name}")
        expect read_file_bytes("moved.scene") is none and read_file_bytes("other") == "".bytes
      }
    }
  })
}

test "--lower-case may be repeated" with scenarios {
  with_tool(() => {
    write_file("shot.scene", shot(`P:\show\Tex\Wood.EXR`))
    expect run_command("{lower_shot} --lower-case").exit_code == 0
    expect read_file_bytes("moved.scene") == shot("/mnt/show/tex/wood.exr")
  })
}

test "damage late in a scene leaves an earlier output as it was" with scenarios {
  with_tool(() => {
    write_file("shot.scene", scene_of([strings([`P:\show\a`]), chunk("TEXT", `"open`)]))
    write_file("moved.scene", shot())
    expect run_command(each(move_shot, relink_shot))
      == failure("shot.scene: byte 54: a quoted string isn't closed by the end of its line")
    expect read_file_bytes("moved.scene") == shot()
  })
}

test "whatever fails, the output is whole or absent" with scenarios {
  with_tool(() => check_all_or_nothing(move_shot))
}

test "whatever fails, an output that's behind a link is old or whole" with scenarios {
  with_tool(() => {
    write_file("linked.scene", shot())
    file_details.make_symlink("linked.scene", "moved.scene")
    check_all_or_nothing(move_shot)
  })
}

test "move won't write over an input through a link" with scenarios {
  with_tool(() => {
    file_details.make_symlink("shot.scene", "moved.scene")
    expect run_command(move_shot) == failure("--out names one of the inputs")
    expect read_file_bytes("shot.scene") == shot()
  })
}

// A power cut may undo this save even after it has finished, so output.tests tries those.
test "after a kill or a failing disk, an output in an unreadable folder is old or whole"
    with scenarios {
  with_tool(() => {
    write_file("box/moved.scene", shot())
    file_details.chmod("box", 0o300)
    check_all_or_nothing(
      move_shot.replace("moved.", "box/moved."),
      reads: ["list box/moved.scene"],
      except: [:power_loss],
      second_run_lasts: false,
    )
  })
}

test "a scene that's edited in place while it's read is refused" with scenarios {
  command = each(move_shot, relink_shot)
  with_tool(() => {
    var outcomes = List<Text>()
    for operation in 1..=60 {
      write_file("shot.scene", shot())
      write_file("moved.scene", "old")
      (outcome, edited) = sim.pause_at_file_operation(
        operation,
        1m,
        () => run_command(command),
        _ => {
          io.open_to_write("shot.scene").write_at(0, shot(`P:\show\tex\iron.exr`))
        },
      )

      if operation == 60 { expect edited is none }
      saved = read_file_bytes("moved.scene")
      if outcome.exit_code == 2 {
        expect outcome.stderr.contains("changed") and saved == "old".bytes
        outcomes.push("refused")
      } else {
        name = if outcome.exit_code == 0 { "wood" } else { "iron" }
        expect saved == shot("/mnt/show/tex/{name}.exr")
        outcomes.push(name)
      }
    }

    outcomes.dedup()
    expect outcomes == ["iron", "refused", "wood"]
  })
}

test "a listing or a map that's rewritten while it's read is refused" with scenarios {
  set_time_limit(120s)

  // The line that matters moves from the end to the start, so a mixture of the two lacks it.
  (name, line, start) = each(("files", shot_listing, "/"), ("map", shot_map, "#"))
  (command, middle) = each((move_shot, ""), (relink_shot, "relinked 0 assets; "))
  filler = "{start}{"x".repeat(150_000)}\n"
  with_tool(() => {
    var refusals = 0
    for operation in 1..=60 {
      write_file(name, filler + line)
      write_file("moved.scene", "old")
      (outcome, edited) = sim.pause_at_file_operation(
        operation,
        1m,
        () => run_command(command),
        _ => io.open_to_write("./{name}").write_at(0, line + filler),
      )

      if operation == 60 { expect edited is none }
      if outcome.exit_code == 2 {
        expect outcome == failure("{name}: it has changed since it was read")
        expect read_file_bytes("moved.scene") == "old".bytes
        refusals += 1
      } else {
        expect outcome
          == CommandResult { stderr: "moved 1 of 1 path; {middle}0 assets are missing\n" }
      }
    }

    expect refusals > 0
  })
}

test "two runs at once act as if one ran after the other" with scenarios {
  with_tool(() => {
    write_file("other.scene", shot(`P:\show\other.exr`))
    write_file("moved.scene", shot())
    check_concurrent(move_shot, each(move_shot.replace("shot.", "other."), "list moved.scene"))
  })
}
