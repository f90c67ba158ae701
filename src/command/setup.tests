// The tests in this folder run the real main on a simulated machine, which this sets up.
import server/scenarios { CommandResult, write_file }
import ../main
import ../samples { chunk, group, scene_of, strings }

pub fn shot(texture: Str = `P:\show\tex\wood.exr`) -> List<u8> {
  scene_of([group([strings(["wood", texture])]), chunk("GEOM", strings([`P:\show\tex\wood.exr`]))])
}

pub const shot_map = "P:\\show => /mnt/show\r\n"
pub const shot_listing = "/mnt/show/tex/wood.exr\n/mnt/show/other.exr\n"
pub const move_shot = "move shot.scene --map map --listing files --out moved.scene"
pub const relink_shot = "{move_shot} --relink /lib"
pub const lower_shot = "{move_shot} --lower-case"

pub fn with_tool(steps: fn()) {
  scenarios.run(
    main.main,
    autostart: false,
    files: [("shot.scene", shot()), ("map", shot_map), ("files", shot_listing)],
    steps,
  )
}

pub fn failure(message: Str) -> CommandResult {
  CommandResult { exit_code: 2, stderr: "scenemove: {message}\n" }
}

pub fn write_inputs(scene_chunks: [List<u8>], map_lines: [Str], listed: [Str]) {
  write_file("shot.scene", scene_of(scene_chunks))
  write_file("map", map_lines.join("\n"))
  write_file("files", listed.join("\n"))
}
