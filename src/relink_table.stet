// The paths that are relinked, each as the mappings left it, and what each becomes.
import ./model/places

pub type RelinkTable { pub readonly winners: Map<List<u8>, List<u8>> = Map() }
  claim every _, winner in @winners { places.is_printable(winner) }

pub fn RelinkTable.new() -> RelinkTable { RelinkTable {} }

pub fn RelinkTable.add(edit self, path: [u8], winner: [u8]) {
  proved require places.is_printable(winner)

  @winners.put(path, winner)
}

pub inline fn RelinkTable.get(self, path: [u8]) -> [u8]? {
  from self
  claim result == @winners.get(path)

  // Most moves relink nothing, and needn't hash their paths for it.
  if @winners.is_empty() { none } else { (try @winners.get(path))[..] }
}
