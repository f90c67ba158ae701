import io
import system { FakeDisk }
import ./samples { chunk, group, scene_of, strings }

with Fs, Disk, FileInfo, FileControl = FakeDisk.new()

fn events_in(bytes: [u8], capacity: Size = 64) -> List<Text> {
  Fs.files["scene"] = bytes
  file = io.open("scene")
  var input = Window(file, capacity), events = List<Text>()
  walk(edit input, event => events.push(match event {
    :chunk_start(length_at, length) => "length {length} at {length_at}"
    :chunk_end => "end"
    :path(found) => "{found.stored.utf8_lossy()} at {found.at}"
  }))

  events
}

test "a nested scene, worked by hand" {
  bytes = scene_of([group([strings(["wood", "/a/b"]), group([])]), strings([`C:\c`])])
  expect events_in(bytes, capacity: each(1, 13, 1000)) == [
    "length 72 at 4",
    "length 40 at 16",
    "length 16 at 28",
    "/a/b at 48",
    "end",
    "length 0 at 56",
    "end",
    "end",
    "length 8 at 68",
    "C:\\c at 80",
    "end",
    "end",
  ]
}

test "geometry holds no paths, even if it looks like a chunk of them" {
  bytes = scene_of([chunk("GEOM", strings(["/a/b"]))])
  expect events_in(bytes) == ["length 32 at 4", "end"]
}

test "a length that looks like a root isn't one" {
  // The second string's length is 47, which is the code of a slash.
  expect events_in(scene_of([strings(["", "x".repeat(47)])])).size == 4
}

test "damage is reported where it is" {
  expect events_in("") fails Damaged { at: 0, problem: :not_a_scene }
  expect events_in(group([])) fails Damaged { at: 0, problem: :not_a_scene }
  expect events_in(scene_of([]) + [0]) fails Damaged { at: 12, problem: :trailing_bytes }
  expect events_in(scene_of([chunk("geom", "")])) fails Damaged { at: 12, problem: :bad_tag }
  expect events_in(chunk("SCN1", "GEOM")) fails Damaged { at: 12, problem: :chunk_overruns }
  expect events_in(chunk("SCN1", concat(["GEOM", [u8(255); 8]]))) fails Damaged {
    at: 12,
    problem: :chunk_overruns,
  }

  expect events_in(scene_of([chunk("STRS", [1, 0, 0])])) fails Damaged {
    at: 24,
    problem: :string_overruns,
  }

  expect events_in(scene_of([chunk("STRS", [2, 0, 0, 0, '/']), group([])])) fails Damaged {
    at: 24,
    problem: :string_overruns,
  }
}

test "a scene that's cut short anywhere is refused" {
  bytes = scene_of([group([strings(["/a/b"])]), chunk("GEOM", "xyz")])
  for size in 0..bytes.size { expect events_in(bytes[..size]) fails Damaged { .. } }
}
