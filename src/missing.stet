// Finds the assets that a listing doesn't have. The listing is usually much the larger, so it's the
// assets that are kept in memory, while the listing streams past them on all cores.
import io
import cpu/simd512
import ./anchors { Anchors }
import ./assets { Asset, AssetId, AssetList, number_of }
import ./frames
import ./hashing { Hasher }
import ./identity { Identity, identity_is_the_assets }
import ./lines
import ./model/places { key_of }
import ./model/sequences { template_of }
import ./paths { Location }

// A line of the listing isn't an absolute path.
pub data BadListing { line_number: Size }

pub data Tuning {
  batch_size: Size = 128 * 1024,

  // Where more assets than this share an anchor, as `/cache/####/part1.vdb` and its like may,
  // comparing each with each file would be too slow. They're put in a Crowd.
  crowd_size: Size = 16,
}

// How many of a batch's lines were searched, and whether that stopped at a bad one.
pub data Searched { line_count: Size = 0, ends_badly: Bool = false }

// A core doesn't know where its batch starts, so this adds them up in order to number a bad line.
pub data LineCounter { count: Size = 0 }

pub fn LineCounter.add(edit self, searched: Searched) {
  @count += searched.line_count
  if searched.ends_badly { fail BadListing { line_number: @count } }
}

// The assets that any core has found so far.
pub locked port Present = PresentSet { add, drop_present, pop_present, take_all }

pub type PresentSet { bits: List<u64> }

// The paths of the moved scene that aren't in the listing, in the order of their first use. Each
// asset is named once, as it was spelled first.
pub fn find(
  assets: AssetList,
  listing: io.File,
  hasher: Hasher,
  tuning: Tuning = Tuning {},
) -> List<List<u8>> {
  report(assets, look_up(assets, listing, hasher, tuning))
}

// Returns the assets that the listing has.
pub fn look_up(assets: AssetList, listing: io.File, hasher: Hasher, tuning: Tuning) -> PresentSet {
  anchors = Anchors.of(assets, hasher, tuning.crowd_size)
  with Present = PresentSet.new(assets) {
    _ = lines.fold_batches(
      listing,
      tuning.batch_size,
      LineCounter {},
      batch => search(batch, assets, anchors),
      (edit counter, take searched) => counter.add(searched),
    )

    Present.take_all()
  }
}

// The key is that of a path on one of the batch's lines.
spec fn is_listed(key: [u8], batch: [u8]) -> Bool {
  any line in lines.all_in(batch) { places.root_size(line) > 0 and key == key_of(line) }
}

spec fn is_present(assets: AssetList, id: AssetId, batch: [u8]) -> Bool {
  any key: List<u8> {
    is_listed(key, batch) and every item in assets.items {
      if item.id == id { template_of(assets.path_of(item)).is_covered_by(key) }
    }
  }
}

// No machine has a file by this name. Control characters other than NUL do turn up in real names.
spec fn is_bad_line(line: [u8]) -> Bool {
  line != [] and (places.root_size(line) == 0 or line.has(0))
}

// Adds the assets that a batch of lines stands for to `Present`.
//
// The anchors and the assets are too large for the processor's cache. So this takes the whole batch
// through each of three passes, and the last two can fetch memory ahead of where they are. That
// way, it also takes the lock on `Present` just twice.
pub simd fn search(batch: [u8], assets: AssetList, anchors: Anchors) -> Searched {
  // Whatever the anchors suggest, an asset is only found if a line of the listing stands for it.
  claim before Present.add(ids) {
    every id in ids { is_present(assets, id, batch) }
  }

  // A batch is refused just when it has a line that can't be a file's path.
  claim result.ends_badly == any line in lines.all_in(batch) { is_bad_line(line) }

  simd512.enable()
  (searched, prefixes) = find_prefixes(batch, anchors)
  if searched.ends_badly { return searched }

  // Most assets have many files, and only one of them has to be compared.
  var leads = find_leads(prefixes, anchors)
  Present.drop_present(edit leads)
  Present.add(confirm_leads(leads, prefixes, assets))
  searched
}

// Part of a line of the listing that may be an anchor.
data Prefix { hash: u64, line: [u8] }

spec fn are_in(prefixes: [Prefix], batch: [u8]) -> Bool {
  every prefix in prefixes {
    places.root_size(prefix.line) > 0 and lines.all_in(batch).has(prefix.line)
  }
}

// The first pass reads each line, and hashes the parts of it that may be anchors.
inline fn find_prefixes(batch: [u8], anchors: Anchors) -> (Searched, List<Prefix>) {
  from batch

  var searched = Searched {}, listed = Location(), prefixes = List<Prefix>(), at: Size = 0
  while lines.next(batch, edit at) is some(line) {
    invariant are_in(prefixes, batch)
    invariant every later in lines.from(batch, at) { lines.all_in(batch).has(later) }
    invariant every other in lines.all_in(batch) {
      if is_bad_line(other) { lines.from(batch, at).has(other) }
    }

    searched.line_count += 1
    if line.is_empty() { continue }
    if line.has(0) or not listed.read(line) {
      return (Searched { ..searched, ends_badly: true }, [])
    }

    anchors.each_prefix(listed, hash => prefixes.push(Prefix { hash, line }))
  }

  (searched, prefixes)
}

// An asset, and which of the prefixes has a line that may stand for it.
data Lead { id: AssetId, prefix: Size }

// The second pass looks up the assets that have each prefix for their anchor.
inline fn find_leads(prefixes: [Prefix], anchors: Anchors) -> List<Lead> {
  var leads = List<Lead>(), matched = Set<AssetId>(), listed = Location()
  for i, prefix in prefixes {
    if prefixes.get(i + 16) is some(later) { anchors.prefetch(later.hash) }
    first = anchors.first(prefix.hash) else continue
    if anchors.crowd_of(first) is some(crowd) {
      _ = listed.read(prefix.line)
      crowd.each_match(listed.key(), ids => if matched.add(ids[0]) {
        for id in ids { leads.push(Lead { id, prefix: i }) }
      })
    } else {
      leads.push(Lead { id: first, prefix: i })
      for id in anchors.others_like(first) { leads.push(Lead { id, prefix: i }) }
    }
  }

  leads
}

// The third pass compares each lead's line with its asset, and returns the assets that match.
inline fn confirm_leads(leads: [Lead], prefixes: [Prefix], assets: AssetList) -> List<AssetId> {
  var confirmed = List<AssetId>(), asset = Asset {}, listed = Location()
  for i, lead in leads {
    if leads.get(i + 4) is some(later) { assets.prefetch(later.id) }
    if confirmed.last() == lead.id { continue }
    assets.read(lead.id, edit asset)
    _ = listed.read(prefixes[lead.prefix].line)
    if frames.is_covered(asset.location, listed.key()) { confirmed.push(lead.id) }
  }

  confirmed
}

spec fn is_named(path: [u8], missing: [[u8]]) -> Bool {
  any named in missing { template_of(named).is_same_asset(template_of(path)) }
}

spec fn is_absent(path: [u8], assets: AssetList, present: PresentSet) -> Bool {
  any item in assets.items { assets.path_of(item) == path and not present.holds(item.id) }
}

pub fn report(assets: AssetList, present: PresentSet) -> List<List<u8>> {
  // No asset is left off the list, unless it was found.
  claim every item in assets.items {
    present.holds(item.id) or is_named(assets.path_of(item), result)
  }

  // The list has only assets that weren't found, and none twice.
  claim every i, path in result {
    is_absent(path, assets, present) and not is_named(path, result[..i])
  }

  var absent = List<AssetId>(), cursor: Size = 0
  while assets.next_id(edit cursor) is some(id) {
    invariant every item in assets.items {
      item.id > cursor or present.holds(item.id) or absent.has(item.id)
    }

    if not present.has(id) { absent.push(id) }
  }

  absent.sort_by_int(id => assets.first_use(id))
  prove every item in assets.items { present.holds(item.id) or absent.has(item.id) }
  prove every other in absent { assets.has_id(other) and not present.holds(other) }

  var missing = List<List<u8>>(), reported = Set<Identity>(), asset = Asset {}
  for done, id in absent {
    invariant reported.size == missing.size

    invariant every i, path in missing {
      reported.key_at(i).is_of(template_of(path))
        and is_absent(path, assets, present)
        and not is_named(path, missing[..i])
    }

    invariant every item in assets.items {
      if absent[..done].has(item.id) { is_named(assets.path_of(item), missing) }
    }

    assets.read(id, edit asset)
    identity = Identity.of(asset.location)
    prove every i, path in missing {
      (reported.key_at(i) == identity) == template_of(path).is_same_asset(template_of(asset.path))
    } by {
      identity_is_the_assets(reported.key_at(i), path, identity, asset.path)
    }

    if reported.add(identity) { missing.push(asset.path) }
  }

  missing
}

pub fn PresentSet.new(assets: AssetList) -> PresentSet {
  PresentSet { bits: List.filled(assets.number_limit() / 64 + 1, 0) }
}

pub spec fn PresentSet.holds(self, id: AssetId) -> Bool {
  has_bit(@bits.get(number_of(id) / 64) else 0, number_of(id) % 64)
}

pub inline fn PresentSet.has(self, id: AssetId) -> Bool {
  claim result == @holds(id)

  (@bits[number_of(id) / 64] >> (number_of(id) % 64)) & 1 == 1
}

pub fn PresentSet.add(edit self, ids: [AssetId]) {
  claim @bits.size == old @bits.size
  claim every id: AssetId {
    @holds(id) == ((old self).holds(id) or any added in ids { number_of(added) == number_of(id) })
  }

  for id in ids { @bits[number_of(id) / 64] |= u64(1) << (number_of(id) % 64) }
}

fn PresentSet.drop_present(self, edit leads: List<Lead>) { leads.retain(lead => not @has(lead.id)) }

fn PresentSet.pop_present(self, edit ids: List<AssetId>) {
  while ids.last() is some(id) and @has(id) { _ = ids.pop() }
}

fn PresentSet.take_all(edit self) -> PresentSet { PresentSet { bits: @bits.take() } }
