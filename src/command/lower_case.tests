// What `--lower-case` changes, and what it leaves.
import server/scenarios { CommandResult, read_file_bytes, run_command, write_file }
import ../samples { chunk, scene_of, strings }
import ./setup { lower_shot, move_shot, shot, shot_map, with_tool, write_inputs }

test "--lower-case lowers the names after a mapping's right side, stored or quoted" with scenarios {
  with_tool(() => {
    geometry = chunk("GEOM", strings([`P:\Show\Hero\Skin.TX`]))
    write_inputs(
      [
        strings([`P:\Show\Hero\Skin.TX`, `P:\Show\Hero\Groom\`, "/World/Hero"]),
        chunk("TEXT", `File "p:/SHOW/hero/SKIN.tx" "Q:\\Lib\\Oak.EXR"`),
        geometry,
      ],
      map_lines: [`P:\Show => /Volumes/Show`, `Q:\ => \\NAS\Share`],
      listed: [
        "/Volumes/Show/hero/skin.tx",
        "/Volumes/Show/hero/groom/a.xgen",
        `\\nas\share\LIB\oak.exr`,
      ],
    )

    expect run_command(lower_shot) == CommandResult {
      exit_code: 1,
      stdout: "/World/Hero\n",
      stderr: "moved 4 of 5 paths; 1 asset is missing\n",
    }

    expect read_file_bytes("moved.scene") == scene_of([
      strings(["/Volumes/Show/hero/skin.tx", "/Volumes/Show/hero/groom/", "/World/Hero"]),
      chunk("TEXT", `File "/Volumes/Show/hero/skin.tx" "\\\\NAS\\Share\\lib\\oak.exr"`),
      geometry,
    ])
  })
}

test "paths that come out the same are one asset, whatever the listing has" with scenarios {
  (command, absent) = each((lower_shot, "hero/skin.tx"), (move_shot, "HERO/skin.tx"))
  with_tool(() => {
    write_inputs(
      [
        strings([`P:\Show\Hero\Skin.TX`, `P:\Show\HERO\skin.tx`]),
        chunk("TEXT", `file "C:\\Users\\Ana\\Logo.png"`),
      ],
      map_lines: [shot_map],
      listed: ["/mnt/show/Hero/Skin.TX"],
    )

    expect run_command(command) == CommandResult {
      exit_code: 1,
      stdout: "/mnt/show/{absent}\nC:\\Users\\Ana\\Logo.png\n",
      stderr: "moved 2 of 3 paths; 2 assets are missing\n",
    }
  })
}

test "mappings match before a path is lowered" with scenarios {
  with_tool(() => {
    write_inputs(
      [strings(["/old/Tex/A.exr", "/old/tex/B.exr", "/old/TEX/C.exr", "/Old/tex/D.exr"])],
      map_lines: ["/old => /New", "/old/Tex => /Big", "/old/tex => /small"],
      listed: ["/x/y.exr"],
    )

    expect run_command(lower_shot) == CommandResult {
      exit_code: 1,
      stdout: "/Big/a.exr\n/small/b.exr\n/New/tex/c.exr\n/Old/tex/D.exr\n",
      stderr: "moved 3 of 4 paths; 4 assets are missing\n",
    }
  })
}

test "--lower-case leaves frame patterns, and letters that aren't ASCII" with scenarios {
  with_tool(() => {
    write_inputs(
      [
        strings([`P:\Show\ÉTÉ_V2\[A-Z] Sky.HDR`, `P:\Show\Skin.<UDIM>.TX`]),
        chunk("TEXT", `file "P:\\Show\\Fx\\Dust.$F4.VDB" "P:\\Show\\100%Done.MOV"`),
      ],
      map_lines: [shot_map],
      listed: [
        "/mnt/show/ÉtÉ_v2/[a-z] sky.hdr",
        "/mnt/show/skin.1001.tx",
        "/mnt/show/fx/dust.0012.vdb",
        "/mnt/show/100%done.mov",
      ],
    )

    expect run_command(lower_shot)
      == CommandResult { stderr: "moved 4 of 4 paths; 0 assets are missing\n" }
    expect read_file_bytes("moved.scene") == scene_of([
      strings(["/mnt/show/ÉtÉ_v2/[a-z] sky.hdr", "/mnt/show/skin.<UDIM>.tx"]),
      chunk("TEXT", `file "/mnt/show/fx/dust.$F4.vdb" "/mnt/show/100%done.mov"`),
    ])
  })
}

test "--lower-case leaves variables, which a lookup takes for plain text" with scenarios {
  with_tool(() => {
    write_inputs(
      [
        strings([`P:\Show\$HIPNAME.$OS.$F4.EXR`]),
        chunk("TEXT", `file "P:\\Show\\$SHOT_A\\Fx.${F4}.VDB"`),
        chunk("TEXT", `file "P:\\Show\\Skin.<UVTILE>.TX" "P:\\Show\\A<B\\C$-D.TX"`),
      ],
      map_lines: [shot_map],
      listed: ["/mnt/show/$HIPNAME.$OS.0001.exr", "/mnt/show/skin.u1_v1.tx"],
    )

    outcome = run_command(lower_shot)
    expect outcome.exit_code == 1
    expect outcome.stdout.lines()
      == [`/mnt/show/$SHOT_A/fx.${F4}.vdb`, "/mnt/show/skin.<UVTILE>.tx", "/mnt/show/a<B/c$-d.tx"]
    expect read_file_bytes("moved.scene") == scene_of([
      strings(["/mnt/show/$HIPNAME.$OS.$F4.exr"]),
      chunk("TEXT", `file "/mnt/show/$SHOT_A/fx.${F4}.vdb"`),
      chunk("TEXT", `file "/mnt/show/skin.<UVTILE>.tx" "/mnt/show/a<B/c$-d.tx"`),
    ])
  })
}

test "lower case comes before relinking, and a winner keeps its capitals" with scenarios {
  with_tool(() => {
    write_inputs(
      [
        strings([`P:\Show\Hero\Skin.TX`, `P:\Show\Set\OAK.exr`]),
        chunk("TEXT", `file "P:\\Show\\Fx\\Dust.VDB"`),
      ],
      map_lines: [shot_map],
      listed: [
        "/mnt/show/hero/skin.tx", "/Lib/Hero/Skin.TX", "/Lib/Wood/Oak.EXR", "/Lib/a/dust.vdb",
        "/Lib/b/Dust.vdb",
      ],
    )

    outcome = run_command("{lower_shot} --relink /Lib")
    expect outcome.exit_code == 1 and outcome.stdout == "/mnt/show/fx/dust.vdb\n"
    expect outcome.stderr.lines() == [
      "relinked /mnt/show/set/oak.exr => /Lib/Wood/Oak.EXR",
      "tied /mnt/show/fx/dust.vdb: 2 candidates",
      "moved 3 of 3 paths; relinked 1 asset; 1 asset is missing",
    ]

    expect read_file_bytes("moved.scene") == scene_of([
      strings(["/mnt/show/hero/skin.tx", "/Lib/Wood/Oak.EXR"]),
      chunk("TEXT", `file "/mnt/show/fx/dust.vdb"`),
    ])
  })
}

test "--lower-case may be repeated" with scenarios {
  with_tool(() => {
    write_file("shot.scene", shot(`P:\show\Tex\Wood.EXR`))
    expect run_command("{lower_shot} --lower-case").exit_code == 0
    expect read_file_bytes("moved.scene") == shot("/mnt/show/tex/wood.exr")
  })
}
