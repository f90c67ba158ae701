// Buffers that the cores use again, since new memory is slow to touch.

pub locked port Spare = Buffers { get, put }

pub type Buffers { usual_size: Size, free: List<List<u8>> = [] }

pub fn Buffers.new(usual_size: Size) -> Buffers { Buffers { usual_size } }

// The buffer may have anything in it.
pub fn Buffers.get(edit self) -> List<u8> {
  if @free.pop() is some(buffer) { return buffer }

  // Room that's never touched costs nothing, but a buffer that has to move leaves its old block.
  var buffer = List<u8>()
  buffer.reserve(@usual_size + @usual_size / 2)
  buffer
}

pub fn Buffers.put(edit self, take buffer: List<u8>) { @free.push(buffer) }
