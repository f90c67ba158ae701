// These need no disk, so an optimized run tries them on the processor's real vector instructions.
import random
import ./plain
import ./samples { any_text }

test "the candidates are whole strings, and include every path" (seed: u32) {
  var rng = random.new(seed), scanner = Scanner(), candidates = List<Span>()
  text = any_text(edit rng)
  expect scanner.scan(text, edit candidates) == text.size

  strings = plain.quoted_strings(text)
  spans = strings.map(string => Span { start: string.start, end: string.end })
  expect candidates.all(span => spans.has(span))
  for i, string in strings {
    expect candidates.has(spans[i]) or not plain.is_path(string.string)
  }
}

test "unescaping undoes escaping" (string: List<u8>) {
  var stored = List<u8>(), read_back = List<u8>()
  escape(string, edit stored)
  unescape(stored, edit read_back)
  expect stored == plain.quote(string) and read_back == string
}
