// A set of nodes that's made once and then used many times, since emptying it only takes as long as
// filling it did.

pub type NodeSet { pub readonly nodes: List<Int>, pub readonly is_member: List<Bool> }
  claim every node in @nodes { 0 <= node < @is_member.size and @is_member[node] }
  claim every node, is_member in @is_member { not is_member or @nodes.has(node) }

pub fn NodeSet.new(node_count: Size) -> NodeSet {
  NodeSet { nodes: [], is_member: List.filled(node_count, false) }
}

pub fn NodeSet.add(edit self, node: Int) {
  proved require 0 <= node < @is_member.size
  claim @is_member.size == old @is_member.size
  claim every other: Int {
    @nodes.has(other) == (other == node or (old @nodes).has(other))
  }

  if @is_member[node] { return }
  @is_member[node] = true
  @nodes.push(node)
}

pub fn NodeSet.clear(edit self) {
  claim @is_member.size == old @is_member.size and @nodes.size == 0

  for node in @nodes { @is_member[node] = false }
  @nodes.clear()
}
