// Finds the nodes that lie between two others, on a path that has no edge across it.
//
// A node whose neighbors are a clique can't be in the middle of such a path, so we peel it off.
// When only the two ends could still be peeled, each node that's left is on one.

part of chordal

// Returns `a`, `b` and the nodes between them, in rising order.
fn Structure.nodes_between(self, a: Int, b: Int) -> List<Int> {
  var gaps = @count_gaps(), is_left = List.filled(@graph.node_count(), true)
  var ready = @graph.nodes().filter(node => gaps.counts[node] == 0)
  while ready.pop() is some(node) {
    if node == a or node == b or not is_left[node] { continue }

    // The counts only say which nodes to try, so that a hub isn't tried for each of its neighbors.
    row = @graph.neighbors(node).filter(other => is_left[other])
    if not @is_clique(row) { continue }
    is_left[node] = false
    gaps.detach(row)
    ready.append(row.filter(other => gaps.counts[other] == 0))
  }

  @graph.nodes().filter(node => is_left[node])
}

// It's enough that the latest of them is joined to the rest.
fn Structure.is_clique(self, nodes: [Int]) -> Bool {
  last = latest(@order, nodes) else return true
  nodes.all(node => node == last or @graph.has_edge(last, node))
}

// For each node, how many neighbors it has, and how many pairs of those aren't joined.
type Gaps { degrees: List<Int>, counts: List<i128> }

fn Structure.count_gaps(self) -> Gaps {
  var gaps = Gaps {
    degrees: @forest.earlier.map(row => row.size),
    counts: List.filled(@graph.node_count(), i128(0)),
  }

  for node in @order.nodes { gaps.attach(@forest.earlier[node]) }

  gaps
}

// Counts a new node whose neighbors are this clique. Each member gains a gap for each neighbor that
// it has outside the clique.
fn Gaps.attach(edit self, clique: [Int]) {
  for node in clique {
    @degrees[node] += 1
    @counts[node] += @degrees[node] - clique.size
  }
}

fn Gaps.detach(edit self, clique: [Int]) {
  for node in clique {
    @counts[node] -= @degrees[node] - clique.size
    @degrees[node] -= 1
  }
}
