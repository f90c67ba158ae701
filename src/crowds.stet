// Assets that start alike, in a tree that leads a listed file to just those that it stands for.
//
// A path is plain bytes and patterns in turn, so the tree branches on each in turn.
import ./assets { AssetId }
import ./frames { Pattern, Part, Sequence }
import ./paths { Location }

// Each asset may have a width of its own, as with `$F4` and then an id, which is too many forks to
// try in turn. So a pattern that's wider than this is under a node that's found by its spelling.
const max_usual_width = 64

pub type Crowd {
  prefixes: Branches = Branches {},
  nodes: List<Node> = [],
  wide_patterns: Map<Size, Branches> = Map(),  // By the node that they follow.
}

// Runs of plain bytes, and the node that each leads to.
data Branches { nodes: Map<List<u8>, Size> = Map(), sizes: List<Size> = [] }

// The assets that end here, and the ways in which others go on.
data Node { ids: List<AssetId> = [], forks: List<Fork> = [] }
data Fork { pattern: Pattern, suffixes: Branches = Branches {} }

// A node, and how much of a listed key it took to get there.
data Reached { node: Size, at: Size }

pub fn Crowd.new() -> Crowd { Crowd {} }

pub fn Crowd.add(edit self, id: AssetId, location: Location) {
  key = location.key()
  prefix = key[..frames.first_pattern_start(location) else key.size]
  var node = @prefixes.find_or_add(prefix, new_node: @nodes.size)
  @nodes.grow_to(node + 1, Node {})
  if Sequence.of(location) is some(sequence) {
    for part in sequence.parts {
      if part.pattern.is_wider_than(max_usual_width) {
        node = @add_wide_pattern(node, part.pattern)
      }

      node = @add_part(node, part)
    }
  }

  @nodes[node].ids.push(id)
}

// Returns the node for the pattern's fork.
fn Crowd.add_wide_pattern(edit self, parent: Size, pattern: Pattern) -> Size {
  edit spellings = @wide_patterns.get_or_insert(parent, Branches {})
  node = spellings.find_or_add(pattern.spelling, new_node: @nodes.size)
  @nodes.grow_to(node + 1, Node {})
  node
}

// Returns the node that the part leads to.
fn Crowd.add_part(edit self, parent: Size, part: Part) -> Size {
  new_node = @nodes.size
  edit forks = @nodes[parent].forks
  number = forks.find_where(fork => fork.pattern == part.pattern) else forks.size
  if number == forks.size { forks.push(Fork { pattern: part.pattern }) }
  node = forks[number].suffixes.find_or_add(part.suffix, new_node)
  @nodes.grow_to(node + 1, Node {})
  node
}

fn Branches.find_or_add(edit self, bytes: [u8], new_node: Size) -> Size {
  @sizes.push_unique(bytes.size)
  @nodes.get_or_insert(bytes, new_node)
}

// Visits the assets that a listed key stands for. Each list has the spellings of one asset.
pub fn Crowd.each_match(self, key: [u8], visit: fn([AssetId])) {
  // Where numbers adjoin, there are many ways to one place, which is only explored once.
  var reached = Set<Reached>(), done = 0
  @prefixes.follow(key, 0, edit reached)
  while done < reached.size {
    Reached { node, at } = reached.key_at(done)
    done += 1
    if not @nodes[node].ids.is_empty() { visit(@nodes[node].ids) }
    if @wide_patterns.get(node) is some(spellings) { spellings.offer_wide(key, at, edit reached) }
    for fork in @nodes[node].forks {
      fork.pattern.each_end(key, at, end => fork.suffixes.follow(key, end, edit reached))
    }
  }
}

// Visits the node of each run that the key has at `at`, and where that run ends.
inline fn Branches.each_run_at(self, key: [u8], at: Size, visit: fn(Size, Size)) {
  for size in @sizes {
    bytes = key.slice(at, at + size) else continue
    if @nodes.get(bytes) is some(node) { visit(node, at + size) }
  }
}

fn Branches.follow(self, key: [u8], at: Size, edit reached: Set<Reached>) {
  @each_run_at(key, at, (node, end) => reached.add(Reached { node, at: end }))
}

// Reaches the nodes of the wide patterns that may fit here, without using up any of the key.
fn Branches.offer_wide(self, key: [u8], at: Size, edit reached: Set<Reached>) {
  if may_have_wide_number(key, at) {
    for _, node in @nodes { reached.add(Reached { node, at }) }
  } else {
    // With no number that long, a pattern can only stand for itself.
    @each_run_at(key, at, (node, _) => reached.add(Reached { node, at }))
  }
}

// A wide number has more than `max_usual_width` bytes. The first may be a minus sign, so this only
// looks for digits after that.
fn may_have_wide_number(key: [u8], at: Size) -> Bool {
  after_sign = at + 1
  key.slice(after_sign, after_sign + max_usual_width)?.all(byte => byte.is_digit()) == true
}
