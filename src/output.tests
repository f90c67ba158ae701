import file_details
import system { FakeDisk }

with Fs, Disk, FileInfo, FileControl = FakeDisk.new()

// The pauses give the syncs in the background their turns.
fn save_slowly(path: Path) {
  save(path, (edit out) => {
    for word in ["one ", "two ", "six"] {
      out.add(word)
      _ = tasks.sleep(10ms)
    }

    out.rewrite(8, "ten")
  })
}

test "the file is synced while it's written, and lasts once it's saved" {
  save_slowly("out")
  expect Disk.sync_yielding.calls.size >= 3
  Disk.restart(each(0..10))
  expect io.read_text("out") == "one two ten"
}

test "whichever write or sync fails, the save fails too, and leaves no part of a file" {
  io.save("out", "old")

  // The first two changes make the draft and set its mode, which a save can do without.
  Fs.failing_changes = [each(2..11)]
  expect save_slowly("out") fails io.Error { path: "out", .. }
  expect io.read_text("out") == "old"
  expect io.list_names(".") == ["out"]
}

test "a save to a link replaces what it leads to" {
  io.save("target", "old")
  file_details.make_symlink("target", "link")
  save_slowly("link")
  expect io.read_text("target") == "one two ten"
}

test "a save returns what its caller worked out meanwhile" {
  io.save("target", "old")
  file_details.make_symlink("target", "link")
  size = save(if each(false, true) { "link" } else { "target" }, (edit out) => {
    out.add("four")
    out.size
  })

  expect size == 4
}

fn is_link(path: Path) -> Bool { io.stat_no_follow(path)?.kind == :link }

test "whichever change fails in a save to a link, what it leads to is old or whole" {
  io.save("target", "old")
  file_details.make_symlink("target", "link")
  Fs.failing_changes = [each(0..12)]
  var is_saved = true
  save_slowly("link") catch _ { is_saved = false }
  expect io.read_text("target") == "one two ten"
    or (io.read_text("target") == "old" and not is_saved)
  expect is_link("link") and io.list_names(".") == ["link", "target"]
}

data GaveUp {}

test "a save that its caller gives up leaves the old file, and no draft" {
  io.save("target", "old")
  file_details.make_symlink("target", "link")
  expect save(if each(false, true) { "link" } else { "target" }, (edit out) => {
    out.add(List.filled(100_000, u8('x')))
    fail GaveUp {}
  }) fails GaveUp {}

  expect io.read_text("target") == "old"
  expect is_link("link") and io.list_names(".") == ["link", "target"]
}

test "a disk that can't sync folders still takes the file" {
  Fs.can_sync_folders = false
  save_slowly("out")
  expect Disk.sync returned :failed(:invalid)
  expect io.read_text("out") == "one two ten" and io.list_names(".") == ["out"]
}

// Its owner may add to this folder, but not list it.
fn make_drop_box() {
  io.make_folders("box")
  file_details.chmod("box", 0o300)
}

test "a file can be saved in a folder that can't be read" {
  make_drop_box()
  save_slowly("box/out")
  expect Disk.sync returned :failed(:unsupported)
  expect io.read_text("box/out") == "one two ten"
}

// As with the library's save, a cut may even undo one that has finished (README.md's limits).
test "where a folder can't be synced, a power cut leaves the old file or the whole new one" {
  io.make_folders("box")
  io.save("box/out", "old")
  if each(false, true) { make_drop_box() } else { Fs.can_sync_folders = false }
  Disk.power_loss_after = each(0..16)
  save_slowly("box/out") catch _ {}
  Disk.restart(each(0..10))
  expect io.read_text("box/out") is "old" | "one two ten"
}

test "a save fails if its last sync does, which is for the file's name" {
  make_drop_box()
  path: Path = if each(false, true) { "box/out" } else { "out" }
  before = Fs.changes_tried
  save_slowly(path)
  changes = Fs.changes_tried - before

  io.remove(path)
  Fs.failing_changes = [changes - 1]
  expect save_slowly(path) fails io.Error { .. }
  expect io.read_text(path) == "one two ten"
}

test "a save fails if the disk doesn't answer the rename" {
  io.save("out", "old")
  Disk.publish.answer_next(:timed_out)
  expect save_slowly("out") fails io.Error { path: "out", reason: :other, .. }
  expect io.read_text("out") == "old" and io.list_names(".") == ["out"]
}

test "a name that isn't a file's is refused as the library refuses it" {
  io.make_folders("folder")
  expect save_slowly("folder") fails io.Error { reason: :is_folder, .. }
  expect save_slowly("new/") fails io.Error { reason: :invalid, .. }
  expect save_slowly("absent/out") fails io.Error { reason: :missing, .. }
}
