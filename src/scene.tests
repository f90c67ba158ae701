import io
import random
import system { FakeDisk }
import ./plain
import ./samples { any_scene, chunk, group, scene_of, strings }

with Fs, Disk, FileInfo, FileControl = FakeDisk.new()

fn events_in(bytes: [u8], piece_size: Size = 64) -> List<Text> {
  Fs.files["scene"] = bytes
  file = io.open("scene")
  var events = List<Text>()
  _ = walk(file, piece_size, event => events.push(match event {
    :chunk_start(length_at, length) => "length {length} at {length_at}"
    :chunk_end(_) => "end"
    :path(found) => "{found.path.utf8_lossy()} at {found.start}"
  }))

  events
}

test "a nested scene, worked by hand" {
  bytes = scene_of([group([strings(["wood", "/a/b"]), group([])]), strings([`C:\c`])])
  expect events_in(bytes, piece_size: each(1, 13, 1000)) == [
    "length 72 at 4",
    "length 40 at 16",
    "length 16 at 28",
    "/a/b at 48",
    "end",
    "length 0 at 56",
    "end",
    "end",
    "length 8 at 68",
    "C:\\c at 80",
    "end",
    "end",
  ]
}

test "geometry holds no paths, even if it looks like a chunk of them" {
  bytes = scene_of([chunk("GEOM", strings(["/a/b"]))])
  expect events_in(bytes) == ["length 32 at 4", "end"]
}

test "a length that looks like a root isn't one" {
  // The second string's length is 47, which is the code of a slash.
  expect events_in(scene_of([strings(["", "x".repeat(47)])])).size == 4
}

fn paths_in_text(text: Str, piece_size: Size) -> List<Text> {
  events = events_in(scene_of([chunk("TEXT", text)]), piece_size)
  copy events[2..events.size - 2]
}

test "quoted paths, worked by hand" {
  piece_size = each(1, 7, 1000)
  expect paths_in_text(`a "/b" "c" "D:\\e\"f\g"`, piece_size) == ["/b at 27", `D:\e"f\g at 36`]
  expect paths_in_text(`"\\\\host\\" "/b.####.exr"`, piece_size)
    == [`\\host\ at 25`, "/b.####.exr at 38"]
  expect paths_in_text("# it's 5\" wide, in \"/a\"\n\"/b\" # \"/c\"", piece_size) == ["/b at 49"]
  expect paths_in_text(`/a "b"/c"d" "say \"/e\"" "f:g" "/"`, piece_size) == []
}

test "a path can be far longer than a piece" {
  path = "/folder".repeat(500)
  expect paths_in_text("\"{path}\"", piece_size: 16) == ["{path} at 25"]
}

test "a string has to be closed on its line" {
  string = each(`"/a`, `"ab`, `"a\"`)
  expect paths_in_text("{string}\n\"", piece_size: 100) fails Damaged {
    at: 24 + string.size,
    problem: :unclosed_quote,
  }

  expect paths_in_text(string, piece_size: 100) fails Damaged {
    at: 24 + string.size,
    problem: :unclosed_quote,
  }
}

test "damage is reported where it is" {
  expect events_in("") fails Damaged { at: 0, problem: :not_a_scene }
  expect events_in(group([])) fails Damaged { at: 0, problem: :not_a_scene }
  expect events_in(scene_of([]) + [0]) fails Damaged { at: 12, problem: :trailing_bytes }
  expect events_in(scene_of([chunk("geom", "")])) fails Damaged { at: 12, problem: :bad_tag }
  expect events_in(chunk("SCN1", "GEOM")) fails Damaged { at: 12, problem: :chunk_overruns }
  expect events_in(chunk("SCN1", concat(["GEOM", [u8(255); 8]]))) fails Damaged {
    at: 12,
    problem: :chunk_overruns,
  }

  expect events_in(scene_of([chunk("STRS", [1, 0, 0])])) fails Damaged {
    at: 24,
    problem: :string_overruns,
  }

  expect events_in(scene_of([chunk("STRS", [2, 0, 0, 0, '/']), group([])])) fails Damaged {
    at: 24,
    problem: :string_overruns,
  }
}

test "a scene that's cut short anywhere is refused" {
  bytes = scene_of([group([strings(["/a/b"])]), chunk("GEOM", "xyz")])
  for size in 0..bytes.size { expect events_in(bytes[..size]) fails Damaged { .. } }
}

// Returns none if the scene is damaged.
fn walked_paths(bytes: [u8], piece_size: Size) -> List<plain.Located>? {
  Fs.files["scene"] = bytes
  file = io.open("scene")
  var located = List<plain.Located>()
  _ = walk(file, piece_size, event => if event is :path(found) {
    located.push(plain.Located { start: found.start, end: found.end, string: found.path })
  }) catch Damaged(_) {
    return none
  }

  located
}

fn plain_paths(bytes: [u8]) -> List<plain.Located>? {
  plain.paths_in(bytes) catch _ { none }
}

test "the paths found are those of a plain walk" (seed: u32, piece_size: u8) {
  var rng = random.new(seed)
  bytes = any_scene(edit rng)
  expected = plain.paths_in(bytes)
  expect walked_paths(bytes, piece_size) == expected
  expect walked_paths(bytes, default_piece_size) == expected
}

test "a scene with a wrong byte is read or refused as by a plain walk" (seed: u32, piece_size: u8) {
  var rng = random.new(seed)
  var bytes = any_scene(edit rng)
  bytes[rng.below(bytes.size)] = "\"\\#\n/:A\0".bytes[rng.below(8)]
  expect walked_paths(bytes, piece_size) == plain_paths(bytes)
}

test "every short text is read as by a plain walk, across a block's edge and a piece's" {
  set_time_limit(120s)
  alphabet = "\"\\#\n/:c".bytes
  for number in 0..alphabet.size.pow(4) {
    middle = List.filled_by(4, i => alphabet[number / alphabet.size.pow(i) % alphabet.size])
    indent = " ".repeat(60 + number % 4)
    bytes = scene_of([chunk("TEXT", concat([indent, `"`, middle, `/a" "/b"`]))])
    expected = plain_paths(bytes)
    expect walked_paths(bytes, 1000) == expected and walked_paths(bytes, 64) == expected
  }
}

fn damage_in(bytes: [u8], piece_size: Size) -> Damaged? {
  _ = events_in(bytes, piece_size) catch Damaged(damage) { return damage }
  none
}

test "the first damage is reported, wherever the pieces end" (seed: u32, piece_size: u8) {
  var rng = random.new(seed)
  var bytes = any_scene(edit rng)
  for _ in 0..3 {
    bytes[rng.below(bytes.size)] = "\"\\#\n/:A\0".bytes[rng.below(8)]
  }

  expect damage_in(bytes, piece_size) == damage_in(bytes, bytes.size)
}

test "only a path makes a piece grow" {
  long = "x".repeat(1000)
  Fs.files["scene"] = scene_of([
    chunk("GEOM", long),
    strings([long, "/a"]),
    chunk("TEXT", "{long} \"{long}\" \"/a\" # \"/{long}\""),
  ])

  file = io.open("scene")
  var splitter = Splitter(file, piece_size: 50)
  while splitter.next(file, []) is some(piece) { expect piece.bytes.size <= 50 }
}

test "a walk doesn't read through geometry" {
  bytes = scene_of([chunk("GEOM", "x".repeat(10_000)), strings(["/a"])])
  expect events_in(bytes, piece_size: 100).has("/a at 10040")
  expect Disk.read_at_yielding.calls.size == 3  // The header, and the first and last pieces.
}

test "a file that shrinks while it's read fails, and gives no stale bytes" {
  Fs.files["scene"] = scene_of([chunk("GEOM", "abcdefgh")])
  file = io.open("scene")
  var splitter = Splitter(file, piece_size: 26)
  first = splitter.next(file, []) else panic("a scene has a piece")
  expect first.bytes.ends_with("ab")

  io.open_to_write("scene").resize(30)
  expect splitter.next(file, first.into_bytes()) fails io.Error { reason: :changed, .. }
}
