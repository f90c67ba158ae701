import random
import system { FakeDisk }
import ./crowds { Crowd }
import ./fixtures { assets_of, listing_of, location_of, usual_hasher }
import ./plain
import ./samples { any_form, any_path, pick }

with Fs, Disk, FileInfo, FileControl = FakeDisk.new()

fn missing_from(
  used: [Text],
  listed: [Text],
  tuning: Tuning = Tuning {},
  hasher: Hasher = usual_hasher,
) -> List<Text> {
  find(assets_of(used, hasher), listing_of(listed), hasher, tuning).map(path => path.utf8_lossy())
}

// Puts all of the assets in one crowd, and takes its word for which are found.
fn missing_from_one_crowd(used: [Text], listed: [Text]) -> List<Text> {
  var crowd = Crowd()
  var found = Set<AssetId>()
  var reported = Set<plain.Identity>()
  var missing = List<Text>()
  for id, path in used { crowd.add(id, location_of(path)) }
  for line in listed {
    crowd.each_match(location_of(line).key(), ids => found.extend(ids))
  }

  for id, path in used {
    if not found.has(id) and reported.add(plain.identity(path)) { missing.push(path) }
  }

  missing
}

test "files, folders and sequences are found, in a crowd or not" {
  used: List<Text> = [
    "/a/b", "/a", "/a/c", "/f.####.exr", "/f.###.exr", "/take #2", "/v2##", "p:/X.$F", "p:/x.$f",
    "/a//c",
  ]
  listed: List<Text> = ["/a/b/c", "", "/f.-012.exr\r", "/take #2", "/v207", `P:\x.5`]
  expect missing_from(used, listed, Tuning { crowd_size: each(0, 1, 16) })
    == ["/a/c", "/f.###.exr", "p:/x.$f"]
}

test "the first line that isn't a path is reported" {
  listed: List<Text> = List.filled_by(50, i => if i % 20 == 19 { "a/b" } else { "/a/b" })
  expect missing_from([], listed, Tuning { batch_size: each(1, 30, 1000) }) fails BadListing {
    line_number: 20,
  }
}

test "cores that search batches in any order find the same assets" {
  listed: List<Text> = ["/a.1", "/b.2", "/a.2", "/d/e", "/b.1", "/a.3"]
  missing = simulate(only: [], () => {
    missing_from(["/c.#", "/a.#", "/d", "/b.#", "/e"], listed, Tuning { batch_size: 6 })
  })

  expect missing == ["/c.#", "/e"]
}

test "an anchor is found wherever it ends in a block" {
  folder = "/" + "n".repeat(each(55..70) + each(0, 64))
  used = ["/a", "/b.##", "/c1##", "/c#"].map(name => folder + name)
  expect missing_from(used, ["/a", "/b.07", "/c107"].map(name => folder + name)) == []
}

test "a very wide pattern is found by its frames or by itself, in a crowd or not" {
  used = [62, 63, 64, 65, 66, 67].flat_map(width => [
    "/a.$F{width}.#",
    "/a.$F0{width}.#",
    "P:/a.%0{width}d",
  ])
  width = each(62..68)
  filling = each(
    7.zero_pad(width),
    "-{7.zero_pad(width - 1)}",
    "1".repeat(width),
    "$F{width}",
    "%0{width}D",
  )
  listed: List<Text> = ["/a.{filling}.1", "p:/a.{filling}"]
  expected = plain.missing(used, listed)
  expect expected.size < used.size
  expect missing_from(used, listed, Tuning { batch_size: 200, crowd_size: each(0, 100) })
    == expected
  expect missing_from_one_crowd(used, listed) == expected
}

test "a file with an asset's hash doesn't stand for it" {
  // With this seed, all 16-byte keys in the folder have one hash.
  hasher = Hasher { seed: "/folder/".bytes.load_le64(0) }
  expect hasher.hash("/folder/one.exr/") == hasher.hash("/folder/two.exr/")

  used = ["one", "two", "six"].map(name => "/folder/{name}.exr")
  listed = ["two", "ten"].map(name => "/folder/{name}.exr")
  expect missing_from(used, listed, Tuning { crowd_size: each(1, 16) }, hasher)
    == ["/folder/one.exr", "/folder/six.exr"]
}

const patterns: [Str] = ["#", "##", "%d", "%03d", "$F", "$F2", "$F03", "$f", "<UDIM>", "<udim>"]
const fillers: [Str] = ["0", "1", "07", "1001", "-", "-1", "a", "A", ".", "/", "x/../"]

fn any_numbered_path(edit rng: random.Rng, pattern_odds: Int) -> Text {
  var path = pick(edit rng, ["/s", `P:\s`, "p:/S"])
  for _ in 0..rng.below(5) {
    path.add(pick(edit rng, if rng.below(pattern_odds) == 0 { patterns } else { fillers }))
  }

  path
}

test "the missing assets are those of a plain search" (seed: u32, batch_size: u8) {
  var rng = random.new(seed)
  var used = List.filled_by(rng.below(60), _ => any_numbered_path(edit rng, pattern_odds: 2))
  var listed = List.filled_by(rng.below(60), _ => any_numbered_path(edit rng, pattern_odds: 10))
  used.append(List.filled_by(10, _ => any_path(edit rng, max_names: 3)))
  listed.append(List.filled_by(10, _ => any_path(edit rng)))
  tuning = Tuning { batch_size, crowd_size: [0, 2, 100][rng.below(3)] }
  expected = plain.missing(used, listed)
  expect missing_from(used, listed, tuning) == expected
  expect missing_from_one_crowd(used, listed) == expected
}

// Spellings that only differ in case, and what a file has for each.
const look_alikes: [[(Str, Str)]] = [
  [("<UDIM>", "1001"), ("<udim>", "<udim>"), ("<Udim>", "<udim>")],
  [("$F04", "0012"), ("$f04", "$f04")],
  [("%d", "7"), ("%D", "%d")],
  [("a##", "a07"), ("A##", "a07")],
]

// The answer is known from how the paths are built: two are one asset if they need the same file.
test "the missing list asks once for each file that's needed" (seed: u32) {
  var rng = random.new(seed), used = List<Text>(), first_to_need = Map<Text, Text>()
  for _ in 0..rng.below(60) {
    var path = pick(edit rng, [`P:\s`, "p:/S", `\\nas\s`]), file = plain.loose(path.lower_ascii())
    for _ in 0..=rng.below(2) {
      spellings = look_alikes[rng.below(look_alikes.size)]
      (in_scene, on_disk) = spellings[rng.below(spellings.size)]
      separator = pick(edit rng, ["/", "."])
      path.add("{separator}{in_scene}")
      file.add("{separator}{on_disk}")
    }

    used.push(path)
    _ = first_to_need.get_or_insert(file, path)
  }

  expect missing_from(used, []) == first_to_need.values()
  expect missing_from(used, first_to_need.keys()) == []
}

const real_names: [Str] = ["fire", "take #2", "100%done", "US$F", "<UDIM> sets", "##", "v1"]

const filled_patterns: [(Str, Str)] = [
  ("####", "0012"),
  ("#", "7"),
  ("%03d", "-01"),
  ("%d", "10"),
  ("$F2", "100"),
  ("$F010", "0000000012"),
  ("<UDIM>", "1001"),
]

// The answer is known from how the paths are built, and owes nothing to any search.
test "an asset is found by a file that was made for it, whatever the names are" (seed: u32) {
  var rng = random.new(seed), used = List<Text>(), listed = List<Text>()
  for _ in 0..=rng.below(20) {
    root = pick(edit rng, ["/s", `P:\s`, `\\nas\s`])
    var asset = root, file = root
    for _ in 0..=rng.below(4) {
      name = real_names[rng.below(real_names.size)]
      filled = filled_patterns[rng.below(filled_patterns.size)]
      (in_scene, on_disk) = if rng.below(2) == 0 { (name, name) } else { filled }
      separator = pick(edit rng, ["/", ".", "_", "-"])
      asset.add("{separator}{in_scene}")
      file.add("{separator}{on_disk}")
    }

    used.push(asset)
    listed.push(file)
  }

  expect missing_from(used, listed, Tuning { batch_size: 200, crowd_size: each(0, 16) }) == []
}

// README.md has no pattern in any of these, though most have a byte that could start one.
const plain_names: [Str] = [
  "fire", "v1", "take #2", "#10", "#1#2", "50%", "my%20door", "%04x", "$5", "$FPS", "<a>", "<udim>",
]

// Some plain names and patterns, as a scene has them and as a file does.
fn any_filled_names(edit rng: random.Rng) -> (Text, Text) {
  var in_scene = "", on_disk = ""
  for _ in 0..rng.below(3) {
    name = pick(edit rng, plain_names) + pick(edit rng, ["/", ".", "_"])
    (pattern, frame) = filled_patterns[rng.below(filled_patterns.size)]
    in_scene.add("{name}{pattern}_")
    on_disk.add("{name}{frame}_")
  }

  (in_scene, on_disk)
}

test "a number never stands for any part of a plain name" (seed: u32) {
  var rng = random.new(seed), used = List<Text>(), own = List<Text>(), others = List<Text>()
  for i, name in plain_names {
    folder = "{pick(edit rng, ["/s", `P:\s`, `\\nas\s`])}/shot{i}/"
    (before, after) = (any_filled_names(edit rng), any_filled_names(edit rng))
    used.push("{folder}{before.0}{name}.{after.0}")
    own.push("{folder}{before.1}{name}.{after.1}")
    for start in 0..name.size {
      for end in start + 1..=name.size {
        number = pick(edit rng, ["7", "37", "1007"])
        others.push("{folder}{before.1}{name[..start]}{number}{name[end..]}.{after.1}")
      }
    }
  }

  tuning = Tuning { batch_size: 2000, crowd_size: [0, 16][rng.below(2)] }
  expect missing_from(used, own, tuning) == []
  expect missing_from(used, others, tuning) == used
  expect missing_from_one_crowd(used, others) == used
}

// Linux allows every byte in a name but `/` and NUL. These are ones that mean more elsewhere.
const name_parts: [Str] = ["a", "a", "A", `\`, `\`, `\..\`, `\.`, ":", " ", "é"]

fn any_linux_names(edit rng: random.Rng) -> List<Text> {
  List.filled_by(1 + rng.below(2), _ => {
    List.filled_by(1 + rng.below(3), _ => pick(edit rng, name_parts)).join("")
  })
}

test "a path under / is present just when Linux would find each of its names" (seed: u32) {
  var rng = random.new(seed)
  files = List.filled_by(40, _ => any_linux_names(edit rng))
  wanted = Set.of(List.filled_by(40, _ => any_linux_names(edit rng))).keys()
  absent = wanted.filter(names => not files.any(file => file.first_items(names.size) == names))
  tuning = Tuning { batch_size: 200, crowd_size: [0, 16][rng.below(2)] }
  expect missing_from(linux_paths(wanted), linux_paths(files), tuning) == linux_paths(absent)
}

fn linux_paths(files: [List<Text>]) -> List<Text> { files.map(names => "/s/{names.join("/")}") }

test "a long-path prefix changes nothing about which assets are missing" (seed: u32) {
  var rng = random.new(seed)
  used = List.filled_by(40, _ => any_path(edit rng, max_names: 3))
  listed = List.filled_by(20, _ => any_path(edit rng).replace("####", "0012"))
  spelled = used.map(path => any_form(edit rng, path))
  first_spellings = plain.missing(used, listed).filter_map(path => spelled.get(try used.find(path)))
  tuning = Tuning { batch_size: 200, crowd_size: [0, 16][rng.below(2)] }
  expect missing_from(spelled, listed.map(line => any_form(edit rng, line)), tuning)
    == first_spellings
}

const numbers: [Str] = [
  "0", "7", "00", "07", "-7", "-0", "007", "-07", "-00", "0999", "1000", "1001", "10010", "-", "",
]

test "one listed file stands for an asset just when a plain search says so" {
  set_time_limit(120s)
  before = each("/a.", "/a1", "/a-", "P:/A")
  after = each("", ".x", "1", "-", "/b")
  used = patterns.map(pattern => "{before}{pattern}{after}")
  for number in numbers {
    listed: List<Text> = ["{before}{number}{after}"]
    for crowd_size in [0, 16] {
      expect missing_from(used, listed, Tuning { batch_size: 64, crowd_size })
        == plain.missing(used, listed)
    }
  }
}
