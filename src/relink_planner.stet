// Decides where each missing asset is relinked to.
import io
import ./assets { Asset, AssetId, AssetList }
import ./candidates { Candidate, RelinkFolders, Wanted }
import ./gathering { Findings }
import ./hashing { Hasher }
import ./identity { Identity }
import ./missing { PresentSet, Tuning }
import ./ranking { Ranking }
import ./relink_table { RelinkTable }

pub type Outcome = relinked(Candidate) | tied(count: Size)

// `path` is the asset's, as the mappings left it.
pub data Verdict { id: AssetId, path: List<u8>, outcome: Outcome }

// Both lists name each asset once, in the order of first use.
pub data Plan { relinks: RelinkTable, verdicts: List<Verdict>, missing: List<List<u8>> }

pub fn plan(
  assets: AssetList,
  folders: RelinkFolders,
  listing: io.File,
  hasher: Hasher,
  can_read_twice: Bool,
  tuning: Tuning = Tuning {},
) -> Plan {
  // A first reading saves keeping candidates for assets that turn out to be present.
  present = if can_read_twice {
    missing.look_up(assets, listing, hasher, tuning)
  } else {
    PresentSet.new(assets)
  }

  var wanted = Wanted(folders), asset = Asset {}
  assets.each_id(id => if not present.has(id) {
    assets.read(id, edit asset)
    wanted.add(id, asset)
  })

  decide(assets, gathering.gather(assets, wanted, listing, hasher, tuning))
}

// The asset wasn't found, and any winner is one of its own group's candidates.
spec fn Verdict.is_sound(self, assets: AssetList, findings: Findings) -> Bool {
  not findings.present.holds(@id)
    and (every item in assets.items {
      if item.id == @id { assets.path_of(item) == @path }
    })
    and any group in findings.groups {
      group.assets.has(@id)
        and if @outcome is :relinked(winner) { group.candidates.values().has(winner) }
    }
}

fn decide(assets: AssetList, findings: Findings) -> Plan {
  // Only a path that wasn't found is relinked, and only to one that was offered for it.
  claim every path, winner in result.relinks.winners {
    any verdict: Verdict {
      verdict.is_sound(assets, findings)
        and verdict.path == path
        and verdict.outcome is :relinked(candidate)
        and candidate.path == winner
    }
  }

  var verdicts = judge(assets, findings), relinks = RelinkTable(), settled = copy findings.present
  verdicts.sort_by_int(verdict => assets.first_use(verdict.id))
  for verdict in verdicts {
    if verdict.outcome is :relinked(winner) {
      relinks.add(verdict.path, winner.path)
      settled.add([verdict.id])
    }
  }

  var reported = Set<Identity>(), asset = Asset {}
  verdicts.retain(verdict => {
    assets.read(verdict.id, edit asset)
    reported.add(Identity.of(asset.location))
  })

  Plan { relinks, verdicts, missing: missing.report(assets, settled) }
}

// Gives a verdict on each asset that wasn't found, and has a candidate.
fn judge(assets: AssetList, findings: Findings) -> List<Verdict> {
  claim every verdict in result { verdict.is_sound(assets, findings) }

  var verdicts = List<Verdict>(), asset = Asset {}
  for group in findings.groups {
    ranked = Ranking.of(group.candidates.values())
    for id in group.assets {
      if findings.present.has(id) { continue }
      assets.read(id, edit asset)
      closest = ranked.closest(ranking.trail_of(asset.path))
      outcome: Outcome = match closest {
        [] => continue
        [winner] => :relinked(winner.candidate)
        else => :tied(closest.size)
      }

      verdicts.push(Verdict { id, path: asset.path, outcome })
    }
  }

  verdicts
}

pub fn Verdict.line(self) -> List<u8> {
  match @outcome {
    :relinked(winner) => concat(["relinked ", @path, " => ", winner.path, "\n"])
    :tied(count) => concat(["tied ", @path, ": {count.with_commas()} candidates\n"])
  }
}
