// Saves a large file whole or not at all, and has the disk take it while it's still being written.
//
// The library's save only syncs at the end, and on a fast disk that takes as long again as the
// writing. It doesn't lend its draft to another task, so this takes the same steps with a draft of
// its own. Anything but a plain name, such as a link or a device, is left to the library.
import file_changes { Writer }
import io
import system { Disk, FileId, FsError, OpenFile }
import tasks

// Syncs follow each other closely, so that the disk is seldom idle.
const pause_between_syncs = 1ms

pub type Output {
  name: Text,
  sink: Sink,
  pub readonly size: Size = 0,
  pub readonly written: ProofOnly<List<u8>> = proof_only([]),
}
  claim @written.size == @size

type Sink = draft(FileId) | writer(Writer) | taken

data Draft { folder: OpenFile, file: OpenFile }

// Returns what `fill` does.
pub fn save<T: Owned, E>(path: Path, fill: fn(edit Output) -> T fails E | io.Error) -> T {
  // A draft only gets its name once it's been filled and synced.
  claim before Draft.publish(_, _) { Draft.fill returned _ } except [fill]
  claim if succeeds {
    save_by_library returned _ or (Draft.publish returned _ and Draft.sync_name returned _)
  }

  draft = open_draft(path) else return save_by_library(path, fill)
  answer = {
    filled = draft.fill(path, fill)
    draft.publish(path)
    filled
  } catch problem {
    _ = Disk.unlink(draft.file)
    _ = Disk.close(draft.file)  // Dropping it would report a failed sync a second time.
    fail problem
  }

  draft.sync_name(path)
  answer
}

fn save_by_library<T: Owned, E>(path: Path, fill: fn(edit Output) -> T fails E | io.Error) -> T {
  var answer: T? = none
  file_changes.save_by_writer(path, (edit writer) => {
    var out = Output { name: path.display(), sink: :writer(writer.take()) }
    answer = some(fill(edit out))
    :writer(filled) = take out.sink else panic("an output that's taken is put back")
    writer = filled
  })

  answer else panic("a save that succeeds has been filled")
}

// Returns none on any failure too, which the library then meets and explains.
fn open_draft(path: Path) -> Draft? {
  name = try path.name()
  if path.display().ends_with("/") { return none }
  existing = io.stat_no_follow(path) catch _ { return none }
  if existing is some(stat) and stat.kind is not :file { return none }

  :ok(folder) = Disk.open_to_change(:path(path)) else return none
  :ok(file) = Disk.draft(folder, name.bytes, :writable, none) else return none
  Draft { folder, file }
}

fn Draft.fill<T: Owned, E>(self, path: Path, fill: fn(edit Output) -> T fails E | io.Error) -> T {
  var out = Output { name: path.display(), sink: :draft(@file.id()) }
  tasks.cancel_when(() => fill(edit out), () => keep_syncing(@file))
}

// After a sync has failed, so does every later write and sync, so no failure is lost here.
fn keep_syncing(file: OpenFile) {
  while tasks.sleep(pause_between_syncs) is :woke {
    // A sync that's canceled goes on, and the last one could then be given its stale answer.
    _ = tasks.uncanceled(forever, () => Disk.sync_yielding(file, whole: false))
  }
}

fn Draft.publish(self, path: Path) {
  claim before Disk.publish(_, _, _) { last Disk.sync returned :done }
  claim if succeeds { Disk.publish returned :done }

  if Disk.sync(@file, whole: true) is :failed(reason) { fail io.error(path, reason) }
  match Disk.publish(@file, even_if_canceled: false, stays_open: false) {
    :done => {}
    :failed(reason) => fail io.error(path, reason)
    else => fail io.error(path, :other)
  }
}

fn Draft.sync_name(self, path: Path) {
  synced = Disk.sync(@folder, whole: true)
  _ = Disk.close(@folder)
  match synced {
    :done => {}
    :failed(:invalid) => {}                 // This disk can't sync any folder.
    :failed(:unsupported) => io.sync(path)  // We may not read the folder, so this is the next best.
    :failed(reason) => fail io.error(path, reason)
  }
}

// Moves the output out of a borrowed place, as for a fold. It has to be put back.
pub fn Output.take(edit self) -> Output {
  Output { name: @name, sink: replace(edit @sink, :taken), size: @size, written: @written }
}

pub fn Output.add(edit self, bytes: [u8]) {
  claim if succeeds { @written == old @written + bytes } else { @size == old @size }
  claim if succeeds {
    is_written(old @size, bytes) or any Writer.add(_, added) returned _ { added == bytes }
  }

  if edit @sink is :writer(writer) { writer.add(bytes) } else { @write_to_draft(@size, bytes) }
  @size += bytes.size
  @written = proof_only(@written + bytes)
}

// Writes over bytes that were already added.
pub fn Output.rewrite(edit self, at: Size, bytes: [u8]) {
  require at + bytes.size <= @size
  claim @size == old @size
  claim if succeeds {
    @written == (old @written)[..at] + bytes + (old @written)[at + bytes.size..]
  }

  claim if succeeds {
    is_written(at, bytes)
      or any Writer.rewrite(_, offset, added) returned _ { offset == at and added == bytes }
  }

  if edit @sink is :writer(writer) { writer.rewrite(at, bytes) } else { @write_to_draft(at, bytes) }
  @written = proof_only(@written[..at] + bytes + @written[at + bytes.size..])
}

spec fn is_written(at: Int, bytes: [u8]) -> Bool {
  any Disk.write_at(_, offset, sent) returned :done { offset == at and sent == bytes }
}

fn Output.write_to_draft(self, at: Size, bytes: [u8]) {
  :draft(file) = @sink else panic("an output isn't used while it's taken")
  if Disk.write_at(file, at, bytes) is :failed(reason) { fail io.Error { path: @name, reason } }
}
