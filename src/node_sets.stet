// A set of nodes that's made once and then used many times, since emptying it only takes as long as
// filling it did.

pub type NodeSet { pub readonly nodes: List<Int>, pub readonly is_member: List<Bool> }
  claim every node in @nodes { 0 <= node < @is_member.size and @is_member[node] }
  claim every node, is_member in @is_member { not is_member or @nodes.has(node) }

pub fn NodeSet.new(node_count: Size) -> NodeSet {
  NodeSet { nodes: [], is_member: List.filled(node_count, false) }
}

pub fn NodeSet.add(edit self, node: Int) {
  proved require 0 <= node < @is_member.size
  claim @is_member.size == old @is_member.size
  claim every other: Int {
    @nodes.has(other) == (other == node or (old @nodes).has(other))
  }

  if @is_member[node] { return }
  @is_member[node] = true
  @nodes.push(node)
}

pub fn NodeSet.add_all(edit self, nodes: [Int]) {
  proved require every node in nodes { 0 <= node < @is_member.size }
  claim @is_member.size == old @is_member.size
  claim every other: Int {
    @nodes.has(other) == (nodes.has(other) or (old @nodes).has(other))
  }

  for node in nodes { @add(node) }
}

// Returns where the run of members that starts at `from` ends.
pub fn NodeSet.skip_members(self, nodes: [Int], from: Int) -> Int {
  proved require 0 <= from <= nodes.size, every node in nodes { 0 <= node < @is_member.size }
  claim from <= result <= nodes.size and every at in from..result { @nodes.has(nodes[at]) }

  for at in from..nodes.size {
    if not @is_member[nodes[at]] { return at }
  }

  nodes.size
}

pub fn NodeSet.clear(edit self) {
  claim @is_member.size == old @is_member.size and @nodes.size == 0

  for node in @nodes { @is_member[node] = false }
  @nodes.clear()
}
