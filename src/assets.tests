import random
import ./samples { any_path }

test "each path is kept once with its first use, in any order of uses" (seed: u32, hash_seed: u64) {
  var rng = random.new(seed), assets = Assets(Hasher { seed: hash_seed })
  used = List.filled_by(rng.below(400), _ => any_path(edit rng))
  var order = List.filled_by(used.size, at => at), uses = Uses(assets.hasher)
  rng.shuffle(edit order)
  for at in order {
    uses.add(used[at], at, is_moved: at % 2 == 1)
    if rng.below(40) == 0 { assets.add(edit uses) }
  }

  assets.add(edit uses)
  var expected = Map<Text, Int>(), kept = Map<Text, Int>()
  for at, path in used { _ = expected.get_or_insert(path, at) }
  list = assets.take_list()
  list.each_id(id => kept.put(list.path(id).utf8_lossy(), list.first_use(id)))
  expect kept == expected and list.count == expected.size
  expect list.uses == used.size and list.moved_uses == used.size / 2
}

test "paths with the same hash are told apart" {
  var assets = Assets(Hasher { seed: 1 })
  for at, line in ["/ab\n", "/a\n", "/abc\n", "/a\n"] {
    assets.add_line(line, Use { line_end: 0, hash: 7, at })
  }

  expect assets.list.count == 3
}
