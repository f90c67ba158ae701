// The stages of a move, in order: with the mappings alone, or with relinking too.
import io
import ./candidates { RelinkFolders }
import ./hashing { Hasher }
import ./inputs { ListingFile }
import ./mappings { Mappings }
import ./missing
import ./output
import ./relink_planner { Verdict }
import ./relink_table { RelinkTable }
import ./rewrite

pub data Request {
  scene_path: Path,
  out_path: Path,
  mappings: Mappings,
  relink_folders: RelinkFolders,
}

// What the user is told about a scene that's been saved.
pub data Results {
  uses: Size,
  moved_uses: Size,
  missing: List<List<u8>>,
  verdicts: List<Verdict>?,  // This is none unless relinking was asked for.
}

// Saves the moved scene. Nothing is saved if the scene or the listing has a mistake.
pub fn Request.carry_out(self, edit listing: ListingFile) -> Results {
  {
    if @relink_folders.is_empty() {
      @save_mapped(edit listing)
    } else {
      @save_relinked(edit listing)
    }
  } catch problem {
    // The listing is read after the scene, but a mistake in it is reported first.
    listing.check_if_unread()
    fail problem
  }
}

fn Request.save_mapped(self, edit listing: ListingFile) -> Results {
  (scene, hasher) = (io.open(@scene_path), Hasher.random())
  output.save(@out_path, (edit out) => {
    assets = scene.fail_if_changed(
      () => rewrite.move_paths(scene, @mappings, RelinkTable(), hasher, edit out)
    )
    absent = listing.read(file => missing.find(assets, file, hasher))
    Results { uses: assets.uses, moved_uses: assets.moved_uses, missing: absent, verdicts: none }
  })
}

// What's written depends on the listing, so the scene is read both before and after that.
fn Request.save_relinked(self, edit listing: ListingFile) -> Results {
  (scene, hasher) = (io.open(@scene_path), Hasher.random())
  output.save(@out_path, (edit out) => scene.fail_if_changed(() => {
    assets = rewrite.find_assets(scene, @mappings, hasher)
    plan = listing.read(file => {
      can_read_twice = file.stat().kind is :file
      relink_planner.plan(assets, @relink_folders, file, hasher, can_read_twice)
    })

    _ = rewrite.move_paths(scene, @mappings, plan.relinks, hasher, edit out)
    Results {
      uses: assets.uses,
      moved_uses: assets.moved_uses,
      missing: take plan.missing,
      verdicts: take plan.verdicts,
    }
  }))
}

pub fn Results.summary(self) -> Text {
  var parts: List<Text> = [
    "moved {@moved_uses.with_commas()} of {@uses.with_noun("path", "paths")}",
  ]
  if @verdicts is some(verdicts) {
    count = verdicts.count(verdict => verdict.outcome is :relinked(_))
    parts.push("relinked {count.with_noun("asset", "assets")}")
  }

  parts.push("{@missing.size.with_noun("asset is", "assets are")} missing")
  parts.join("; ")
}
