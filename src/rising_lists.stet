// Sets of nodes that are kept as lists in rising order, as neighbors and cliques are.

part definitions/lists

pub fn sort_uniquely(edit nodes: List<Int>) {
  claim is_rising(nodes) and has_same_nodes(nodes, old nodes)

  nodes.sort()
  nodes.dedup()
}

pub fn add_uniquely(edit nodes: List<Int>, node: Int) {
  claim is_rising(nodes) and has_same_nodes(nodes, old nodes + [node])

  nodes.push(node)
  sort_uniquely(edit nodes)
}

pub fn with_node(take nodes: List<Int>, node: Int) -> List<Int> {
  proved require is_rising(nodes), not nodes.has(node)
  claim is_rising(result) and result.size == (old nodes).size + 1
  claim every other: Int {
    result.has(other) == (other == node or (old nodes).has(other))
  }

  nodes.insert(nodes.partition_point(other => other < node), node)
  nodes
}

// Returns the node's place in the list.
pub fn find_sorted(nodes: [Int], node: Int) -> Int? {
  proved require is_rising(nodes)
  claim is_place_of(nodes, node, result)

  at = nodes.partition_point(other => other < node)
  if nodes.get(at) == node { at } else { none }
}

// Trying a guess first saves most of the searches on a walk through two lists that are much alike.
pub fn find_with_guess(nodes: [Int], node: Int, guess: Int) -> Int? {
  proved require is_rising(nodes)
  claim is_place_of(nodes, node, result)

  if nodes.get(guess) == node { guess } else { find_sorted(nodes, node) }
}

pub fn without_nodes(nodes: [Int], unwanted: [Int]) -> List<Int> {
  proved require is_rising(nodes), is_rising(unwanted)
  claim is_rising(result) and result.size <= nodes.size
  claim every node: Int {
    result.has(node) == (nodes.has(node) and not unwanted.has(node))
  }

  claim never panics

  if unwanted.is_empty() { return copy nodes }
  var rest = List<Int>(), guess = 0
  for node in nodes {
    if find_with_guess(unwanted, node, guess) is some(at) {
      guess = at + 1
    } else {
      rest.push(node)
    }
  }

  rest
}

pub spec fn has_same_nodes(these: [Int], those: [Int]) -> Bool {
  is_subset(these, those) and is_subset(those, these)
}

pub spec fn is_place_of(nodes: [Int], node: Int, found: Int?) -> Bool {
  if found is some(at) { 0 <= at < nodes.size and nodes[at] == node } else { not nodes.has(node) }
}
