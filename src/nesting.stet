// Which nodes of a unit's routes are in which idle loop. A loop goes by the node for its entry, and
// that node is in the loop around it.

pub type Nesting { entries: List<u32?>, members: Map<u32, List<u32>> }

pub fn Nesting.new() -> Nesting { Nesting { entries: [], members: Map() } }

pub fn Nesting.add(edit self, entry: u32, node: u32) {
  @entries.grow_to(Int(node) + 1, none)
  @entries[node] = entry
  @members.get_or_insert(entry, []).push(node)
}

// The innermost loop that the node is in.
pub fn Nesting.around(self, node: u32) -> u32? { try @entries.get(node) }

// The nodes whose innermost loop has this entry. Any other node has none.
pub fn Nesting.inside(self, entry: u32) -> [u32] { @members.get(entry) else return [] }
