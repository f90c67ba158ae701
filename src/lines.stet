// Reads a file or a pipe in batches of whole lines, which different cores can then take apart.
import cores
import io
import ./buffers { Buffers, Spare }

const byte_order_mark: [u8] = [0xef, 0xbb, 0xbf]

// Does `work` on each batch, on all cores, and gives the results to `add` in the file's order.
pub inline fn fold_batches<S: Owned, R: Copy + Owned, E: Copy>(
  file: io.File,
  batch_size: Size,
  take initial: S,
  work: concurrent fn([u8]) -> R,
  add: concurrent fn(edit S, take R) fails E | io.Error,
) -> S {
  with Spare = Buffers(batch_size) {
    (total, _) = cores.fold_stream(
      LineSource(batch_size),
      (edit source) => source.next(file, Spare.get()),
      :in_order,
      initial,
      (take batch) => {
        done = work(batch)
        Spare.put(batch)
        done
      },
      add,
    )

    total
  }
}

type LineSource {
  batch_size: Size,
  at: Size = 0,
  unfinished: List<u8> = [],  // The start of a line that the last read ended in.
  has_ended: Bool = false,
}

fn LineSource.new(batch_size: Size) -> LineSource { LineSource { batch_size } }

// Reads the next batch into `buffer`, whose contents don't matter.
fn LineSource.next(edit self, file: io.File, take buffer: List<u8>) -> List<u8>? {
  if @has_ended { return none }
  is_first = @at == 0
  var batch = buffer, size = @unfinished.size
  batch.grow_to(size, 0)
  batch[..size].copy_from(@unfinished)
  @unfinished.clear()
  loop {
    // Doubling keeps the time linear when a line is longer than a batch.
    wanted = max(@batch_size, 2 * size + 1)
    batch.grow_to(wanted, 0)
    count = file.read_at(@at, edit batch[size..wanted])
    @at += count
    size += count
    @has_ended = size < wanted
    if @has_ended { break }

    if batch[..size].find_last('\n') is some(newline) {
      @unfinished.extend(batch[newline + 1..size])
      size = newline + 1
      break
    }
  }

  batch.truncate(size)
  if is_first and batch.starts_with(byte_order_mark) { batch.remove_range(0, byte_order_mark.size) }
  batch
}

// The lines of a batch, without their LF or CR LF.
pub spec fn all_in(batch: [u8]) -> [[u8]] {
  decreases batch.size

  end = batch.find('\n') else return if batch.size == 0 { [] } else { [batch] }
  [batch[..if batch.get(end - 1) == '\r' { end - 1 } else { end }]] + all_in(batch[end + 1..])
}

pub spec fn from(batch: [u8], at: Size) -> [[u8]] { all_in(batch[min(at, batch.size)..]) }

// Returns the line at `at` without its LF or CR LF, and moves past it.
pub inline fn next(batch: [u8], edit at: Size) -> [u8]? {
  claim from(batch, old at) == if result is some(line) { [line] + from(batch, at) } else { [] }

  if at >= batch.size { return none }
  (line, rest) = batch[at..].cut('\n')
  at += line.size + 1
  if rest is not none and line.last() == '\r' { line[..line.size - 1] } else { line }
}
