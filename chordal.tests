// Tests of what's private. Those in tests/ use the package as its callers do.

// The search runs along it from node 0, so each node's parent is the one before.
fn path(node_count: Size) -> Structure {
  graph = Graph(node_count, List.filled_by(node_count - 1, node => (node, node + 1)))
  :chordal(structure) = recognize(graph) else panic("a path is chordal")
  structure
}

test "a climb stops at the last node that ranks high enough" {
  structure = path(70)
  for node in 0..70 {
    for from in 0..=70 { expect structure.climb(node, from) == min(node, from) }

    for top in 0..70 { expect structure.is_under(node, top) == (top <= node) }
  }
}

test "the jumps reach the root of a deep tree in few steps" {
  structure = path(4096)
  for start in 0..4096 {
    var at = start, steps = 0
    while at != 0 {
      at = structure.jumps[at]
      steps += 1
    }

    expect steps <= 12
  }
}
