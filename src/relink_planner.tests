import random
import system { FakeDisk }
import ./fixtures { assets_of, folders_of, listing_of, usual_hasher }
import ./plain { Relinked }
import ./samples { any_form, pick }

with Fs, Disk, FileInfo, FileControl = FakeDisk.new()

fn relinked(
  used: [Text],
  listed: [Text],
  folders: [Text],
  can_read_twice: Bool = false,
  batch_size: Size = 100,
) -> Relinked {
  planned = plan(
    assets_of(used),
    folders_of(folders),
    listing_of(listed),
    usual_hasher,
    can_read_twice,
    Tuning { batch_size },
  )
  winners = planned.relinks.winners.map((path, winner) => (path.utf8_lossy(), winner.utf8_lossy()))
  Relinked {
    winners: Map.of_pairs(winners),
    report: planned.verdicts.map(verdict => verdict.line().utf8_lossy()),
    missing: planned.missing.map(path => path.utf8_lossy()),
  }
}

test "names that differ in case are two candidates under /, and one on a drive" {
  listed: List<Text> = ["/lib/A.1.x", "/lib/a.2.x", "Q:/A.1.x", "q:/a.2.x"]
  expect relinked(["/a.#.x"], listed, ["/"]).report == ["tied /a.#.x: 2 candidates\n"]
  expect relinked(["/a.#.x"], listed, ["q:/"]).report == ["relinked /a.#.x => Q:/A.#.x\n"]
}

test "a spelling that's present, or isn't tried, stays when another of its place is relinked" {
  used: List<Text> = ["p:/a.$F", "p:/a.$f", "/old/b.x/", "/old/b.x"]
  outcome =
    relinked(used, ["/lib/a.$f", "/lib/a.1", "/lib/b.x", "p:/a.1"], ["/"], each(false, true))
  expect outcome.winners.keys() == ["p:/a.$f", "/old/b.x"]
  expect outcome.missing == ["/old/b.x/"]
}

test "the first line spells the winner, in whatever order the cores run" {
  listed: List<Text> = ["Q:/A.1", "q:/a.2", `q:\a.3`, "/b.x", "/c/b.x"]
  outcome =
    simulate(only: [], () => relinked(["/a.#", "/c/b.x"], listed, ["/", "q:/"], batch_size: 8))
  expect outcome.report == ["relinked /a.# => Q:/A.#\n"]
}

test "no more candidates are kept for a name, once its assets are found" {
  assets = assets_of(["/0/a.x"])
  var wanted = Wanted(folders_of(["/"])), asset = Asset {}
  assets.each_id(id => {
    assets.read(id, edit asset)
    wanted.add(id, asset)
  })

  listing = listing_of(List.filled_by(50, i => "/{i}/a.x"))
  findings = gathering.gather(assets, wanted, listing, usual_hasher, Tuning {})
  expect findings.groups[0].candidates.is_empty()
}

// Few names, so that assets and lines often meet.
const roots: [Str] = ["/", "/", "/", `P:\`, "p:/", "//"]
const folder_names: [Str] = ["a/", "a/", "A/", "b/", "b/", "ab/", `a\`, "#/", "1/", "../", "/"]
const stems: [Str] = ["f.", "f.", "f.", "F.", "f"]

const patterns: [Str] = [
  "", "1", "#", "##", "%d", "%D", "$F", "$F02", "$f", "<UDIM>", "#$F", "%d1#",
]

const fillings: [Str] = ["", "1", "2", "01", "1011", "-1", "#", "%D", "$f", "<udim>", "1$F"]
const endings: [Str] = ["", "", "", "", ".x", ".x", ".X", "/", `\`, "/."]

fn any_folder(edit rng: random.Rng, max_names: Int) -> Text {
  var folder = pick(edit rng, roots)
  for _ in 0..rng.below(max_names + 1) { folder.add(pick(edit rng, folder_names)) }
  any_form(edit rng, folder)
}

fn any_file(edit rng: random.Rng, middles: [Str]) -> Text {
  any_folder(edit rng, 3)
    + pick(edit rng, stems)
    + pick(edit rng, middles)
    + pick(edit rng, endings)
}

data Case { used: List<Text>, listed: List<Text>, folders: List<Text> }

fn any_case(edit rng: random.Rng) -> Case {
  Case {
    used: List.filled_by(rng.below(25), _ => any_file(edit rng, patterns)),
    listed: List.filled_by(rng.below(60), _ => any_file(edit rng, fillings)),
    folders: List.filled_by(1 + rng.below(5), _ => any_folder(edit rng, 1)),
  }
}

test "assets are relinked as by a plain search" (seed: u32, can_read_twice: Bool, batch_size: u8) {
  var rng = random.new(seed)
  Case { used, listed, folders } = any_case(edit rng)
  expect relinked(used, listed, folders, can_read_twice, batch_size)
    == plain.relinked(used, listed, folders)
}

test "only a missing path is relinked, and to one that's present inside the folders" (seed: u32) {
  var rng = random.new(seed)
  Case { used, listed, folders } = any_case(edit rng)
  for path, winner in relinked(used, listed, folders).winners {
    expect plain.missing([path], listed) == [path] and plain.missing([winner], listed) == []
    expect plain.is_inside(winner, folders)
  }
}

test "the order of the listing never decides which place wins" (seed: u32) {
  var rng = random.new(seed), case = any_case(edit rng)
  before = relinked(case.used, case.listed, case.folders)
  rng.shuffle(edit case.listed)
  after = relinked(case.used, case.listed, case.folders)
  expect after.missing == before.missing and after.winners.keys() == before.winners.keys()
  for path, winner in after.winners {
    expect plain.comparable_parts(winner) == plain.comparable_parts(before.winners[path])
  }
}

test "a path has its own line in the report, unless one there has the same patterns" (seed: u32) {
  var rng = random.new(seed), used = List<Text>(), first_with = Map<List<Bool>, Text>()
  for _ in 0..rng.below(20) {
    var path = pick(edit rng, [`P:\f`, "p:/F"]), is_pattern = List<Bool>()
    for (pattern, text) in [("<UDIM>", "<Udim>"), ("$F4", "$f4"), ("%04d", "%04D")] {
      is_pattern.push(rng.below(2) == 0)
      path.add(".{if is_pattern.last() == true { pattern } else { text }}")
    }

    used.push(path)
    _ = first_with.get_or_insert(is_pattern, path)
  }

  (line, other) = ("Q:/a/f.<udim>.$f4.%04d", "Q:/b/f.<udim>.$f4.%04d")
  paths = first_with.values()
  expect relinked(used, [line], ["Q:/"]).report.map(it => copy it.cut_text(" => ").0)
    == paths.map(path => "relinked {path}")
  expect relinked(used, [line, other], ["Q:/"]).report
    == paths.map(path => "tied {path}: 2 candidates\n")
}
