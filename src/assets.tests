import random
import ./samples { any_path }

test "each path is kept once with its first use, in any order of uses" (seed: u32, hash_seed: u64) {
  folders =
    List.filled_by(300, number => if number == 0 { List<u8>() } else { concat(["/{number}"]) })
  hasher = Hasher { seed: hash_seed }
  var rng = random.new(seed), assets = Assets(hasher, folders), uses = Uses(hasher)

  // One of the numbers is a newline's code, and one takes two bytes.
  used = List.filled_by(rng.below(400), _ => ([0, 10, 299][rng.below(3)], any_path(edit rng)))
  var order = List.filled_by(used.size, at => at)
  rng.shuffle(edit order)
  for at in order {
    uses.add(used[at].0, used[at].1, at, is_moved: at % 2 == 1)
    if rng.below(40) == 0 {
      assets.add(edit uses)
      uses = Uses(hasher)
    }
  }

  assets.add(edit uses)
  list = assets.take_list()
  var expected = Map<List<u8>, Int>(), kept = Map<List<u8>, Int>(), asset = Asset {}
  for at, (folder, rest) in used {
    _ = expected.get_or_insert(concat([folders[folder], rest]), at)
  }

  list.each_id(id => {
    list.read(id, edit asset)
    kept.put(asset.path, list.first_use(id))
  })

  expect kept == expected and list.count == expected.size
  expect list.uses == used.size and list.moved_uses == used.size / 2
}

test "paths with the same hash are told apart" {
  hasher = Hasher { seed: 1 }
  var assets = Assets(hasher, [[]])
  for _ in 0..2 {
    var uses = Uses(hasher)
    for size in 1..=20 {
      uses.add(0, "/" + "a".repeat(size), at: size, is_moved: false)
    }

    for edit use in uses.items { use.hash = 63 }
    assets.add(edit uses)
  }

  expect assets.list.count == 20
}
