// No scene is lost or half written, whatever fails and whatever else goes on meanwhile.
import file_details
import io
import sim
import server/scenarios {
  CommandResult, check_all_or_nothing, check_concurrent, read_file_bytes, run_command, write_file,
}
import ../samples { chunk, scene_of, strings }
import ./setup { failure, move_shot, relink_shot, shot, shot_listing, shot_map, with_tool }

test "move won't write over an input" with scenarios {
  with_tool(() => {
    expect run_command("move shot.scene -m map -l files -o {each("./shot.scene", "map", "files")}")
      == failure("--out names one of the inputs")
  })
}

test "move won't write over an input through a link" with scenarios {
  with_tool(() => {
    file_details.make_symlink("shot.scene", "moved.scene")
    expect run_command(move_shot) == failure("--out names one of the inputs")
    expect read_file_bytes("shot.scene") == shot()
  })
}

test "damage late in a scene leaves an earlier output as it was" with scenarios {
  with_tool(() => {
    write_file("shot.scene", scene_of([strings([`P:\show\a`]), chunk("TEXT", `"open`)]))
    write_file("moved.scene", shot())
    expect run_command(each(move_shot, relink_shot))
      == failure("shot.scene: byte 54: a quoted string isn't closed by the end of its line")
    expect read_file_bytes("moved.scene") == shot()
  })
}

test "whatever fails, the output is whole or absent" with scenarios {
  with_tool(() => check_all_or_nothing(move_shot))
}

test "whatever fails, a relinked output is whole or absent" with scenarios {
  with_tool(() => {
    write_file("files", "/lib/wood.exr\n")
    check_all_or_nothing(relink_shot)
  })
}

test "whatever fails, an output that's behind a link is old or whole" with scenarios {
  with_tool(() => {
    write_file("linked.scene", shot())
    file_details.make_symlink("linked.scene", "moved.scene")
    check_all_or_nothing(move_shot)
  })
}

// A power cut may undo this save even after it has finished, so output.tests tries those.
test "after a kill or a failing disk, an output in an unreadable folder is old or whole"
    with scenarios {
  with_tool(() => {
    write_file("box/moved.scene", shot())
    file_details.chmod("box", 0o300)
    check_all_or_nothing(
      move_shot.replace("moved.", "box/moved."),
      reads: ["list box/moved.scene"],
      except: [:power_loss],
      second_run_lasts: false,
    )
  })
}

test "a scene that's edited in place while it's read is refused" with scenarios {
  command = each(move_shot, relink_shot)
  with_tool(() => {
    var outcomes = List<Text>()
    for operation in 1..=60 {
      write_file("shot.scene", shot())
      write_file("moved.scene", "old")
      (outcome, edited) = sim.pause_at_file_operation(
        operation,
        1m,
        () => run_command(command),
        _ => {
          io.open_to_write("shot.scene").write_at(0, shot(`P:\show\tex\iron.exr`))
        },
      )

      if operation == 60 { expect edited is none }
      saved = read_file_bytes("moved.scene")
      if outcome.exit_code == 2 {
        expect outcome.stderr.contains("changed") and saved == "old".bytes
        outcomes.push("refused")
      } else {
        name = if outcome.exit_code == 0 { "wood" } else { "iron" }
        expect saved == shot("/mnt/show/tex/{name}.exr")
        outcomes.push(name)
      }
    }

    outcomes.dedup()
    expect outcomes == ["iron", "refused", "wood"]
  })
}

test "a listing or a map that's rewritten while it's read is refused" with scenarios {
  set_time_limit(120s)

  // The line that matters moves from the end to the start, so a mixture of the two lacks it.
  (name, line, start) = each(("files", shot_listing, "/"), ("map", shot_map, "#"))
  (command, middle) = each((move_shot, ""), (relink_shot, "relinked 0 assets; "))
  filler = "{start}{"x".repeat(150_000)}\n"
  with_tool(() => {
    var refusals = 0
    for operation in 1..=60 {
      write_file(name, filler + line)
      write_file("moved.scene", "old")
      (outcome, edited) = sim.pause_at_file_operation(
        operation,
        1m,
        () => run_command(command),
        _ => io.open_to_write("./{name}").write_at(0, line + filler),
      )

      if operation == 60 { expect edited is none }
      if outcome.exit_code == 2 {
        expect outcome == failure("{name}: it has changed since it was read")
        expect read_file_bytes("moved.scene") == "old".bytes
        refusals += 1
      } else {
        expect outcome
          == CommandResult { stderr: "moved 1 of 1 path; {middle}0 assets are missing\n" }
      }
    }

    expect refusals > 0
  })
}

test "two runs at once act as if one ran after the other" with scenarios {
  with_tool(() => {
    write_file("other.scene", shot(`P:\show\other.exr`))
    write_file("moved.scene", shot())
    check_concurrent(move_shot, each(move_shot.replace("shot.", "other."), "list moved.scene"))
  })
}
