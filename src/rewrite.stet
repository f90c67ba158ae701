// Writes a copy of a scene with its paths moved, and the lengths around them corrected.
import file_changes { Writer }
import io
import ./assets { Assets, Uses }
import ./mappings { Mappings }
import ./paths { Location }
import ./quoted
import ./scene { Found }
import ./window { Window }

// The moved path's length doesn't fit in the four bytes that a stored string has for it.
pub data PathTooLong { at: Size }

// A chunk whose header has been met, and whose end hasn't.
data OpenChunk { length_at: Size, length: Size, growth_before: Int }

// The copy trails the walk, through a window of its own. It only catches up at a path that moves,
// so everything between two of those is copied in one run, however many chunks it has.
type Rewriter {
  source: Window,
  copied_to: Size = 0,
  growth: Int = 0,  // How much longer the output is than the source, so far.
  open_chunks: List<OpenChunk> = [],
  escaped: List<u8> = [],
}

pub fn move_paths(
  file: io.File,
  folders: Mappings,
  edit assets: Assets,
  edit out: Writer,
  capacity: Size = window.default_capacity,
) {
  var input = Window(file, capacity), rewriter = Rewriter { source: Window(file, capacity) }
  var location = Location(), moved = List<u8>(), uses = assets.new_uses()
  scene.walk(edit input, event => match event {
    :chunk_start(length_at, length) => rewriter.start_chunk(length_at, length)
    :chunk_end => rewriter.end_chunk(edit out)
    :path(found) => {
      moved.clear()
      is_moved = folders.move(found.path, edit location, edit moved)
      if is_moved { rewriter.replace(found, moved, edit out) }
      uses.add(if is_moved { moved[..] } else { found.path }, found.start, is_moved)
      if uses.count() == 1024 { assets.add(edit uses) }
    }
  })

  assets.add(edit uses)
  rewriter.copy_to(rewriter.source.file_size, edit out)
}

fn Rewriter.start_chunk(edit self, length_at: Size, length: Size) {
  @open_chunks.push(OpenChunk { length_at, length, growth_before: @growth })
}

fn Rewriter.end_chunk(edit self, edit out: Writer) {
  chunk = @open_chunks.pop() else panic("a chunk starts before it ends")

  // A chunk can only have grown at a path, so its header has been copied by now.
  if @growth != chunk.growth_before {
    length = u64(chunk.length + @growth - chunk.growth_before)
    out.rewrite(chunk.length_at + chunk.growth_before, length.le_bytes())
  }
}

fn Rewriter.replace(edit self, found: Found, path: [u8], edit out: Writer) {
  match found.form {
    :quoted => {
      @copy_to(found.start, edit out)
      quoted.escape(path, edit @escaped)
      out.add(@escaped)
    }
    :length_prefixed => {
      length = u32.of(path.size) else fail PathTooLong { at: found.start }
      @copy_to(found.start - scene.string_length_size, edit out)
      out.add(length.le_bytes())
      out.add(path)
    }
  }

  @copied_to = found.end
  @growth = out.position() - found.end
}

fn Rewriter.copy_to(edit self, end: Size, edit out: Writer) {
  while @copied_to < end {
    piece = @source.view(@copied_to, 1, end)
    out.add(piece)
    @copied_to += piece.size
  }
}
