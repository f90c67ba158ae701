// Buffers that the cores use again, since new memory is slow to touch.

pub locked port Spare = Buffers { get, put }

pub type Buffers { free: List<List<u8>> = [] }

pub fn Buffers.new() -> Buffers { Buffers {} }

// The buffer may have anything in it.
pub fn Buffers.get(edit self) -> List<u8> { @free.pop() else [] }

pub fn Buffers.put(edit self, take buffer: List<u8>) { @free.push(buffer) }
