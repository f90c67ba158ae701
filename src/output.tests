import file_details
import system { FakeDisk }

with Fs, Disk, FileInfo, FileControl = FakeDisk.new()

// The pauses give the syncs in the background their turns.
fn save_slowly(path: Path) {
  save(path, (edit out) => {
    for word in ["one ", "two ", "six"] {
      out.add(word)
      _ = tasks.sleep(10ms)
    }

    out.rewrite(8, "ten")
  })
}

test "the file is synced while it's written, and lasts once it's saved" {
  save_slowly("out")
  expect Disk.sync_yielding.calls.size >= 3
  Disk.restart(each(0..10))
  expect io.read_text("out") == "one two ten"
}

test "whichever write or sync fails, the save fails too, and leaves no part of a file" {
  io.save("out", "old")

  // The first two changes make the draft and set its mode, which a save can do without.
  Fs.failing_changes = [each(2..11)]
  expect save_slowly("out") fails io.Error { path: "out", .. }
  expect io.read_text("out") == "old"
  expect io.list_names(".") == ["out"]
}

test "a save to a link replaces what it leads to" {
  io.save("target", "old")
  file_details.make_symlink("target", "link")
  save_slowly("link")
  expect io.read_text("target") == "one two ten"
}

test "a name that isn't a file's is refused as the library refuses it" {
  io.make_folders("folder")
  expect save_slowly("folder") fails io.Error { reason: :is_folder, .. }
  expect save_slowly("new/") fails io.Error { reason: :invalid, .. }
  expect save_slowly("absent/out") fails io.Error { reason: :missing, .. }
}
