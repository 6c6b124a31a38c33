// A set of nodes that's made once and then used many times, since emptying it only takes as long as
// filling it did.

pub type NodeSet { pub readonly nodes: List<Int>, pub readonly is_member: List<Bool> }

pub fn NodeSet.new(node_count: Size) -> NodeSet {
  NodeSet { nodes: [], is_member: List.filled(node_count, false) }
}

// Returns whether the node is new.
pub fn NodeSet.add(edit self, node: Int) -> ignorable Bool {
  if @is_member[node] { return false }
  @is_member[node] = true
  @nodes.push(node)
  true
}

pub fn NodeSet.clear(edit self) {
  for node in @nodes { @is_member[node] = false }
  @nodes.clear()
}
