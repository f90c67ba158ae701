// Reads the listing for relinking. It may be a pipe, so one reading has to show both which assets
// are present and what's offered for the others.
import io
import ./anchors { Anchors }
import ./assets { AssetId, AssetList }
import ./candidates { Candidate, Offer, Wanted }
import ./hashing { Hasher }
import ./lines
import ./missing { Present, PresentSet, LineCounter, Searched, Tuning }

// Assets that have one name, and the first candidate that was offered for each place.
pub data Group { assets: List<AssetId>, candidates: Map<List<u8>, Candidate> = Map() }

// A group may have lost some of the assets that were found.
pub data Findings { present: PresentSet, groups: List<Group> }

// What a core makes of one batch of lines.
data BatchResult { searched: Searched, offers: List<Offer> }

// What the batches so far add up to. They're added in order, since a place's first line spells it.
data Gathered { counter: LineCounter, groups: List<Group> }

pub fn gather(
  assets: AssetList,
  wanted: Wanted,
  listing: io.File,
  hasher: Hasher,
  tuning: Tuning,
) -> Findings {
  anchors = Anchors.of(assets, hasher, tuning.crowd_size)
  with Present = PresentSet.new(assets) {
    all = lines.fold_batches(
      listing,
      tuning.batch_size,
      Gathered {
        counter: LineCounter {},
        groups: wanted.by_name.map(ids => Group { assets: ids }),
      },
      batch => BatchResult {
        searched: missing.search(batch, assets, anchors),
        offers: wanted.offers_in(batch),
      },
      (edit gathered, take batch) => {
        gathered.counter.add(batch.searched)
        for offer in take batch.offers { gathered.groups[offer.name].add(offer) }
      },
    )

    Findings { present: Present.take_all(), groups: all.groups }
  }
}

fn Group.add(edit self, take offer: Offer) {
  if @candidates.has(offer.place) { return }

  // A group has no use for more candidates once all of its assets are found.
  Present.pop_present(edit @assets)
  if not @assets.is_empty() { @candidates.put(offer.place, offer.candidate) }
}
