import random
import ./fixtures { location_of }
import ./plain
import ./samples { any_path, pick }

// Whether a crowd that has just this path matches any of the lines.
fn is_matched(path: Str, lines: [Text]) -> Bool {
  var crowd = Crowd(), is_found = false
  crowd.add(1, location_of(path))
  for line in lines {
    crowd.each_match(location_of(line).key(), _ => { is_found = true })
  }

  is_found
}

fn is_on_workstation(path: Str) -> Bool {
  is_matched(path, [
    "/mnt/tex/wood.exr",
    `Q:\Fx\Fire.0007.vdb`,
    "/mnt/tex-old/brick.exr",
    "/mnt/take #2.mov",
    "/mnt/tex/skin.1001.tx.bak",
    "/mnt/tex/skin.1002.tx",
  ])
}

test is_on_workstation {
  "/mnt/tex/wood.exr"        => true
  "/mnt/tex/Wood.exr"        => false
  "/mnt/tex/wood"            => false
  "/mnt/tex"                 => true
  "/mnt/te"                  => false
  "/mnt/take #2.mov"         => true
  "/mnt/tex/skin.<UDIM>.tx"  => true
  "/mnt/tex/skin.<UDIM>.exr" => false
  "q:/fx/fire.%04d.vdb"      => true
  "q:/fx/fire.%03d.vdb"      => false
}

test "a sequence is found in any one frame's folder, among many other files" {
  frame = each(0..6)
  others = List.filled_by(6 * 9, i => "/cache/0{i / 9}/part{i % 9}.vdb")
  name = each("fire.vdb", "part4.vdb.gz", "smoke.vdb")
  expect not is_matched("/cache/##/{name}", others)
  expect is_matched("/cache/##/{name}", others + ["/cache/0{frame}/{name}"])
}

test "an empty listing has nothing" { expect not is_matched("/a", []) }

test "many patterns in a row don't take forever" {
  expect not is_matched("/{"%d".repeat(30)}x", ["/{"1".repeat(60)}y"])
}

test "lookups agree with a plain search that tries every frame" (seed: u32) {
  var rng = random.new(seed)
  frames = ["0000", "0001", "0002"]
  with_frame = List.filled_by(rng.below(60), _ => {
    any_path(edit rng, max_names: 3).replace("####", pick(edit rng, frames)).replace("%04d", "0001")
  })

  listed = with_frame.map(line => plain.comparable_parts(line))
  for _ in 0..20 {
    path = any_path(edit rng, max_names: 3)
    wanted = plain.comparable_parts(path)
    expect is_matched(path, with_frame) == listed.any(parts => {
      wanted.size <= parts.size and List.filled_by(wanted.size, i => i).all(i => {
        frames.any(frame => wanted[i].replace("####", frame).replace("%04d", frame) == parts[i])
      })
    })
  }
}
