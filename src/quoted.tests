// These need no disk, so an optimized run tries them on the processor's real vector instructions.
import random
import ./plain
import ./samples { any_text, pick }

test "the candidates are whole strings, and include every path" (seed: u32) {
  var rng = random.new(seed), scanner = Scanner(), candidates = List<Span>()
  text = any_text(edit rng)
  expect scanner.scan(text + any_text(edit rng), text.size, edit candidates) == text.size

  strings = plain.quoted_strings(text)
  spans = strings.map(string => Span { start: string.start, end: string.end })
  expect candidates.all(span => spans.has(span))
  for i, string in strings {
    expect candidates.has(spans[i]) or not plain.is_path(string.string)
  }
}

test "unescaping undoes escaping" (string: List<u8>) {
  var stored = List<u8>(), read_back = List<u8>()
  escape(string, edit stored)
  size = unescape(stored, stored.size, edit read_back)
  expect stored == plain.quote(string) and read_back[..size] == string
}

test "a string is unescaped as by a plain walk, whatever follows it" (seed: u32) {
  var rng = random.new(seed), out = List<u8>()
  parts: [Str] = ["a", "bcdefgh", `\\`, `\"`, `\n`]
  stored = List.filled_by(rng.below(90), _ => pick(edit rng, parts)).join("")
  rest = `"` + `\\\"`.repeat(rng.below(60))
  size = unescape(stored + rest, stored.size, edit out)
  expect out[..size] == plain.quoted_strings("\"{stored}\"")[0].string
}
