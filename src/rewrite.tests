import random
import system { FakeDisk }
import ./fixtures { mappings_of }
import ./plain
import ./samples { any_mappings, any_scene, chunk, group, mappings_text, scene_of, strings }

with Fs, Disk, FileInfo, FileControl = FakeDisk.new()

fn rewritten(
  bytes: [u8],
  mapping_lines: Str,
  piece_size: Size = 64,
  max_stored_size: u32 = u32.max_value(),
  relinks: RelinkTable = RelinkTable(),
) -> List<u8> {
  Fs.files["in"] = bytes
  mappings = mappings_of(mapping_lines)
  file = io.open("in")
  output.save("out", (edit out) => {
    _ = move_paths(
      file,
      mappings,
      relinks,
      Hasher { seed: 1 },
      edit out,
      piece_size,
      max_stored_size,
    )
  })

  io.read("out")
}

// Only `stored` and `quoted` are paths. The lookalikes stay the same in every version.
fn shot(stored: Str, quoted: Str) -> List<u8> {
  scene_of([
    chunk("GEOM", strings(["/show/a.####.exr"])),
    group([group([strings(["in /show/a", stored, "/other/a"])]), chunk("GEOM", `"/show/a"`)]),
    chunk("TEXT", "file \"{quoted}\" # \"/show/a\""),
  ])
}

test "lengths follow a path that grows, shrinks or keeps its size" {
  before = shot("/show/a.####.exr", "/show/b.%04d.exr")
  folder = each("/mnt/projects/show", "/s", "/SHOW")
  expect rewritten(before, "/show => {folder}")
    == shot("{folder}/a.####.exr", "{folder}/b.%04d.exr")
}

test "a length counts the escapes in quoted text" {
  expect rewritten(shot("/show/a", "/show/b"), `/show => \\nas\12" reel`)
    == shot(`\\nas\12" reel\a`, `\\\\nas\\12\" reel\\b`)
}

test "inner lengths change when the outer one doesn't" {
  expect rewritten(shot("/a/x", "/bb/x"), "/a => /aa\n/bb => /b") == shot("/aa/x", "/b/x")
}

test "a path is relinked as the mappings left it, and isn't mapped again" {
  var relinks = RelinkTable()
  relinks.add("/mnt/a", "/show/lib/a")
  relinks.add("/old/b", `Q:\12" reel\b`)
  relinks.add("/show/a", "/unmapped/a")
  expect rewritten(shot("/show/a", "/old/b"), "/show => /mnt", each(1, 1000), relinks: relinks)
    == shot("/show/lib/a", `Q:\\12\" reel\\b`)
}

test "a length is corrected long after it was written out" {
  geometry = chunk("GEOM", List.filled(300_000, u8('/')))
  expect rewritten(scene_of([group([geometry, strings(["/a/x"])])]), "/a => /bb", piece_size: 4096)
    == scene_of([group([geometry, strings(["/bb/x"])])])
}

test "a moved path that's too long to store is refused, and nothing is saved" {
  // The limit isn't for a quoted path, or for one that doesn't move.
  (before, after) = (shot("/a/x", "/a/quoted"), shot("/bb/x", "/bb/quoted"))
  piece_size = each(1, 1000)
  expect rewritten(before, "/a => /bb", piece_size, max_stored_size: 5) == after
  expect rewritten(before, "/a => /bbb", piece_size, max_stored_size: 5) fails PathTooLong {
    at: 110,
  }

  expect before[110..].starts_with("/a/x") and io.read("out") == after
}

test "a scene is rewritten as a plain rebuild would" (seed: u32, piece_size: u8) {
  var rng = random.new(seed)
  bytes = any_scene(edit rng)
  mappings = any_mappings(edit rng)
  expect rewritten(bytes, mappings_text(mappings), piece_size) == plain.moved_scene(bytes, mappings)
}

test "the cores write what the proved loop does, for any scene that's whole" (
  seed: u32,
  piece_size: u8,
) {
  var rng = random.new(seed)
  bytes = any_scene(edit rng)
  lines = mappings_text(any_mappings(edit rng))
  var relinks = RelinkTable()
  for path in plain.paths_in(bytes) {
    if rng.below(4) == 0 { relinks.add(path.string, "/lib/a") }
  }

  by_cores = rewritten(bytes, lines, piece_size, relinks: relinks)
  output.save("in turn", (edit out) => {
    _ = move_paths_in_turn(
      io.open("in"),
      mappings_of(lines),
      relinks,
      Hasher { seed: 1 },
      edit out,
      piece_size,
    )
  })

  expect io.read("in turn") == by_cores
}

fn in_order_of_use(list: AssetList) -> List<List<u8>> {
  var ids = List<Size>(), asset = assets.Asset {}
  list.each_id(id => ids.push(id))
  ids.sort_by_int(id => list.first_use(id))
  var kept = Set<List<u8>>()
  for id in ids {
    list.read(id, edit asset)
    if plain.is_path(asset.path) { _ = kept.add(asset.path) }  // A mapping can leave just a root.
  }

  kept.keys()
}

test "the assets are the moved scene's paths, in the order of first use" (
  seed: u32,
  piece_size: u8,
) {
  var rng = random.new(seed), list = AssetList()
  Fs.files["in"] = any_scene(edit rng)
  mappings = mappings_of(mappings_text(any_mappings(edit rng)))
  output.save("out", (edit out) => {
    list =
      move_paths(io.open("in"), mappings, RelinkTable(), Hasher { seed: 1 }, edit out, piece_size)
  })

  expected = Set.of(plain.paths_in(io.read("out")).map(path => path.string)).keys()
  expect in_order_of_use(list) == expected
  unwritten = find_assets(io.open("in"), mappings, Hasher { seed: 1 }, piece_size)
  expect in_order_of_use(unwritten) == expected
  expect (unwritten.uses, unwritten.moved_uses) == (list.uses, list.moved_uses)
}

test "with no mapping that matches, not one byte changes" (seed: u32) {
  var rng = random.new(seed)
  bytes = any_scene(edit rng)
  expect rewritten(bytes, "/elsewhere => /a") == bytes
}

test "cores that work on pieces in any order write the same scene" {
  (before, after) = (shot("/show/a", "/show/b"), shot("/mnt/show/a", "/mnt/show/b"))
  expect simulate(only: [], () => rewritten(before, "/show => /mnt/show", piece_size: 40)) == after
}

test "cores that each meet damage report the first" {
  bytes = scene_of([chunk("TEXT", "\"/a"), chunk("TEXT", "\"/b"), chunk("geom", "x".repeat(30))])
  expect simulate(
    only: [],
    () => rewritten(bytes, "/a => /b", piece_size: 28),
  ) fails scene.Damaged { at: 27, problem: :unclosed_quote }
}

test "cores that only find the assets report the first damage too" {
  Fs.files["in"] =
    scene_of([chunk("TEXT", "\"/a"), chunk("TEXT", "\"/b"), chunk("geom", "x".repeat(30))])
  expect simulate(only: [], () => {
    find_assets(io.open("in"), Mappings(), Hasher { seed: 1 }, piece_size: 28).count
  }) fails scene.Damaged { at: 27, problem: :unclosed_quote }
}
