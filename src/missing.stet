// Finds the assets that a listing doesn't have. The listing is usually much the larger, so it's the
// assets that are kept in memory, while the listing streams past them on all cores.
import cores
import io
import cpu/simd512
import ./anchors { Anchors }
import ./assets { Asset, AssetId, AssetList, number_of }
import ./buffers { Buffers, Spare }
import ./frames
import ./hashing { Hasher }
import ./lines { LineSource }
import ./listing
import ./paths { Location }

// A line of the listing isn't an absolute path.
pub data BadListing { line_number: Size }

pub data Tuning {
  batch_size: Size = 128 * 1024,

  // Where more assets than this share an anchor, as `/cache/####/part1.vdb` and its like may,
  // comparing each with each file would be too slow. Those files are kept, sorted and searched.
  crowd_size: Size = 16,
}

// Part of a line of the listing that may be an anchor.
data Prefix { hash: u64, line: [u8] }

// An asset, and a line that may stand for it.
data Lead { id: AssetId, line: Size }

// What's left to do in order, after a batch of lines has been searched.
data Searched { line_count: Size = 0, ends_badly: Bool = false, crowded: List<List<u8>> = [] }

data Totals { line_count: Size = 0, crowded: listing.Builder = listing.Builder() }

locked port Found = FoundSet { add, drop_found, take_all }

type FoundSet { bits: List<u64> }

// The paths of the moved scene that aren't in the listing, in the order of their first use. Each
// place is named once, as it was spelled first.
pub fn find(
  assets: AssetList,
  file: io.File,
  hasher: Hasher,
  tuning: Tuning = Tuning {},
) -> List<List<u8>> {
  anchors = Anchors.of(assets, hasher)
  with Found = FoundSet.new(assets), Spare = Buffers(tuning.batch_size) {
    (totals, _) = cores.fold_stream(
      LineSource(tuning.batch_size),
      (edit source) => source.next(file, Spare.get()),
      :in_order,
      Totals {},
      (take batch) => {
        searched = search(batch, assets, anchors, tuning.crowd_size)
        Spare.put(batch)
        searched
      },
      (edit totals, take searched) => totals.add(searched),
    )

    report(assets, Found.take_all(), (take totals.crowded).finish())
  }
}

simd fn search(batch: [u8], assets: AssetList, anchors: Anchors, crowd_size: Size) -> Searched {
  simd512.enable()
  var searched = Searched {}, listed = Location(), prefixes = List<Prefix>(), at: Size = 0
  while lines.next(batch, edit at) is some(line) {
    searched.line_count += 1
    if line.is_empty() { continue }
    if not listed.read(line) { return Searched { ..searched, ends_badly: true } }
    anchors.each_prefix(listed, hash => prefixes.push(Prefix { hash, line }))
  }

  var leads = List<Lead>()
  for i, prefix in prefixes {
    if prefixes.get(i + 16) is some(later) { anchors.prefetch(later.hash) }
    first = anchors.first(prefix.hash) else continue
    others = anchors.others_like(first)
    if others.size >= crowd_size {
      _ = listed.read(prefix.line)
      if searched.crowded.last() != listed.key() { searched.crowded.push(listed.key()) }
    } else {
      leads.push(Lead { id: first, line: i })
      for id in others { leads.push(Lead { id, line: i }) }
    }
  }

  // Most assets have many files, and only one of them has to be compared.
  Found.drop_found(edit leads)
  var wanted = Asset {}, found = List<AssetId>()
  for i, lead in leads {
    if leads.get(i + 4) is some(later) { assets.prefetch(later.id) }
    if found.last() == lead.id { continue }
    assets.read(lead.id, edit wanted)
    _ = listed.read(prefixes[lead.line].line)
    if frames.is_covered(wanted.location, listed.key()) { found.push(lead.id) }
  }

  Found.add(found)
  searched
}

fn Totals.add(edit self, take searched: Searched) {
  @line_count += searched.line_count
  if searched.ends_badly { fail BadListing { line_number: @line_count } }
  for key in take searched.crowded { @crowded.add_key(key) }
}

fn report(assets: AssetList, found: FoundSet, crowded: listing.Listing) -> List<List<u8>> {
  var unfound = List<AssetId>()
  assets.each_id(id => if not found.has(id) { unfound.push(id) })
  unfound.sort_by_int(id => assets.first_use(id))

  var missing = List<List<u8>>(), reported = Set<List<u8>>(), asset = Asset {}
  for id in unfound {
    assets.read(id, edit asset)
    if not crowded.has(asset.location) and reported.add(asset.location.key()) {
      missing.push(asset.path)
    }
  }

  missing
}

fn FoundSet.new(assets: AssetList) -> FoundSet {
  FoundSet { bits: List.filled(assets.number_limit() / 64 + 1, 0) }
}

inline fn FoundSet.has(self, id: AssetId) -> Bool {
  (@bits[number_of(id) / 64] >> (number_of(id) % 64)) & 1 == 1
}

fn FoundSet.add(edit self, ids: [AssetId]) {
  for id in ids { @bits[number_of(id) / 64] |= u64(1) << (number_of(id) % 64) }
}

fn FoundSet.drop_found(self, edit leads: List<Lead>) { leads.retain(lead => not @has(lead.id)) }

fn FoundSet.take_all(edit self) -> FoundSet { FoundSet { bits: @bits.take() } }
