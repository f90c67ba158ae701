// Reads a file of any size through one small buffer.
import io

// Small enough to stay in the processor's cache, and large enough that system calls cost little.
pub const default_capacity = 128 * 1024

pub type Window {
  file: read io.File,
  pub readonly file_size: Size,
  capacity: Size,
  buffer: List<u8> = [],
  start: Size = 0,  // The buffer holds the file's bytes from start to end.
  end: Size = 0,
}

pub fn Window.new(file: io.File, capacity: Size = default_capacity) -> Window {
  Window { file, file_size: file.size(), capacity }
}

// Returns the bytes from `at` on: `at_least` of them, and any more that are at hand before `limit`.
pub inline fn Window.view(edit self, at: Size, at_least: Size, limit: Size) -> edit [u8]
    fails io.Error {
  require at + at_least <= limit <= @file_size

  if at < @start or at + at_least > @end { @load(at, at_least) }
  @buffer[at - @start..min(limit, @end) - @start]
}

pub inline fn Window.read(edit self, at: Size, size: Size) -> edit [u8] fails io.Error {
  @view(at, size, at + size)
}

fn Window.load(edit self, at: Size, at_least: Size) {
  size = min(max(at_least, @capacity), @file_size - at)
  if size > @buffer.size { @buffer.grow_to(size, 0) }
  (@start, @end) = (at, at)
  if @file.read_at(at, edit @buffer[..size]) < size { fail @file.error(:changed) }
  @end = at + size
}
