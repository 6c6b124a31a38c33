// The terms for lists of nodes in which the package makes its promises.

part of rising_lists

pub spec fn is_subset(these: [Int], those: [Int]) -> Bool {
  every node in these { those.has(node) }
}

pub spec fn is_rising(nodes: [Int]) -> Bool {
  every j in 0..nodes.size {
    every i in 0..j { nodes[i] < nodes[j] }
  }
}
