// Builds scenes for the tests, straight from FORMAT.md.

pub fn chunk(tag: Str, body: [u8]) -> List<u8> { concat([tag, u64(body.size).le_bytes(), body]) }

pub fn scene_of(chunks: [List<u8>]) -> List<u8> { chunk("SCN1", chunks.flat_map(inner => inner)) }

pub fn group(chunks: [List<u8>]) -> List<u8> { chunk("GRUP", chunks.flat_map(inner => inner)) }

pub fn strings(items: [Str]) -> List<u8> {
  chunk("STRS", items.flat_map(item => concat([u32(item.size).le_bytes(), item])))
}
