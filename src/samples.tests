// Builds scenes, paths and maps for the tests, straight from FORMAT.md and README.md.
import random
import ./plain

pub fn chunk(tag: Str, body: [u8]) -> List<u8> { concat([tag, u64(body.size).le_bytes(), body]) }

pub fn scene_of(chunks: [List<u8>]) -> List<u8> { chunk("SCN1", chunks.flat_map(inner => inner)) }

pub fn group(chunks: [List<u8>]) -> List<u8> { chunk("GRUP", chunks.flat_map(inner => inner)) }

pub fn strings(items: [Str]) -> List<u8> {
  chunk("STRS", items.flat_map(item => concat([u32(item.size).le_bytes(), item])))
}

// Few names, some of which start with others, so that paths and mappings often meet.
const roots: [Str] = ["/", "/", `P:\`, "p:/", `\\`, "//"]

const names: [Str] = [
  "a", "a", "ab", "A", "b", "é \"q\"", "f.####.exr", "%04d", "B$F4<UDIM>", "$OS.X<Y.Z", ".", "..",
  "",
]

const slashes: [Str] = ["/", "/", `\`]

pub fn pick(edit rng: random.Rng, choices: [Str]) -> Text { choices[rng.below(choices.size)] }

pub fn any_path(edit rng: random.Rng, max_names: Int = 5) -> Text {
  var path = pick(edit rng, roots)
  for i in 0..rng.below(max_names + 1) {
    if i > 0 { path.add(pick(edit rng, slashes)) }
    path.add(pick(edit rng, names))
  }

  path
}

// Puts a path on a drive or a share behind the long-path prefix, given that prefix's slashes.
fn with_prefix(path: Str, slashes_used: [Text], unc: Str) -> Text {
  prefix = "{slashes_used[0]}{slashes_used[1]}?{slashes_used[2]}"
  match plain.parts(path)[0] {
    "/" => path
    "//" => "{prefix}{unc}{slashes_used[3]}{path[2..]}"
    else => "{prefix}{path}"
  }
}

// The prefix has the kind of slash that the path uses first.
pub fn long_form(path: Str) -> Text {
  slash = path.bytes.first_where(byte => plain.is_slash(byte)) else panic("a root has a slash")
  with_prefix(path, List.filled(4, "{Char(slash)}"), "UNC")
}

// The path as it is, or any long form of it.
pub fn any_form(edit rng: random.Rng, path: Str) -> Text {
  if rng.below(2) == 0 { return path }
  slashes_used = List.filled_by(4, _ => pick(edit rng, slashes))
  with_prefix(path, slashes_used, pick(edit rng, ["UNC", "unc", "uNc"]))
}

fn any_string(edit rng: random.Rng) -> Text {
  match rng.below(6) {
    0 => pick(edit rng, ["", "#", `\`, `"`, "a:b", "/\t"]).repeat(rng.below(70))
    1 => "in {any_path(edit rng)}"
    2 => any_path(edit rng, max_names: 40)
    else => any_form(edit rng, any_path(edit rng))
  }
}

pub fn any_text(edit rng: random.Rng) -> Text {
  var text = ""
  for _ in 0..rng.below(20) {
    text.add(match rng.below(6) {
      0 => "# {any_string(edit rng)} \"/a\"{pick(edit rng, ["", `"`, `\`])}\n"
      1 => pick(edit rng, [" ", "\n", "/a", `\"`, `\\`, "1.5 "]).repeat(rng.below(70))
      else => "\"{any_string(edit rng).replace(`\`, `\\`).replace(`"`, `\"`)}\""
    })
  }

  text
}

fn any_chunks(edit rng: random.Rng, depth: Int) -> List<List<u8>> {
  var chunks = List<List<u8>>()
  for _ in 0..rng.below(5) {
    items = List.filled_by(rng.below(5), _ => any_string(edit rng))
    stored = strings(items.map(item => item[..]))
    chunks.push(match rng.below(if depth > 0 { 5 } else { 3 }) {
      0 => stored
      1 => chunk("TEXT", any_text(edit rng))
      2 => chunk("GEOM", concat([stored, `"/a/b"`, rng.bytes(rng.below(100))]))
      else => group(any_chunks(edit rng, depth - 1))
    })
  }

  chunks
}

pub fn any_scene(edit rng: random.Rng) -> List<u8> { scene_of(any_chunks(edit rng, 3)) }

// No folder is mapped twice.
pub fn any_mappings(edit rng: random.Rng) -> List<plain.Mapping> {
  var mappings = List<plain.Mapping>(), mapped = Set<List<Text>>()
  for _ in 0..rng.below(20) {
    from = any_path(edit rng, max_names: 2)
    if mapped.add(plain.comparable_parts(plain.loose(from))) {
      mappings.push(plain.Mapping { from, to: any_path(edit rng) })
    }
  }

  mappings
}

pub fn mappings_text(mappings: [plain.Mapping]) -> Text {
  mappings.map(mapping => "{mapping.from} => {mapping.to}\n").join("")
}
