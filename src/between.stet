// Finds the nodes that lie between two others, on a path that has no edge across it.
//
// A node whose neighbors are a clique can't be in the middle of such a path, so we peel it off.
// When only the two ends could still be peeled, each node that's left is on one.

part of chordal

// Returns `a`, `b` and the nodes between them, in rising order.
fn Structure.nodes_between(self, a: Int, b: Int) -> List<Int> {
  proved require @graph.has_node(a), @graph.has_node(b)
  claim result.has(a) and result.has(b) and every node in result { @graph.has_node(node) }
  claim @graph.can_join(a, result) and @graph.can_join(b, result)
  claim never panics
  claim terminates

  var corners = @count_corners(), is_left = List.filled(@graph.node_count(), true)
  var ready = @graph.nodes().filter(node => corners.counts[node] == 0)
  while ready.pop() is some(node) {
    invariant is_left.size == @graph.node_count() and is_left[a] and is_left[b]
    invariant every other in ready { @graph.has_node(other) }
    invariant has_every_new_hole(@graph, is_left)
    invariant corners.is_within(is_left.size, 2 * is_left.size - is_left.count(left => left))
    decreases (is_left.count(left => left), ready.size)

    if node == a or node == b or not is_left[node] { continue }

    // The counts only say which nodes to try, so that a hub isn't tried for each of its neighbors.
    row = @graph.neighbors(node).filter(other => is_left[other])
    if not @is_clique(row) { continue }
    proof peeling_keeps_holes(@graph, is_left, node, row)
    is_left[node] = false
    corners.detach(row)
    ready.append(row.filter(other => corners.counts[other] == 0))
  }

  between = @graph.nodes().filter(node => is_left[node])
  prove every node in 0..is_left.size { between.has(node) == is_left[node] }
  proof hub_leaves_no_hole(self, is_left, a, between)
  proof hub_leaves_no_hole(self, is_left, b, between)
  between
}

// It's enough that the latest of them is joined to the rest.
fn Structure.is_clique(self, nodes: [Int]) -> Bool {
  proved require every node in nodes { @graph.has_node(node) }
  claim if result {
    every a in nodes, b in nodes { a == b or @graph.joins(a, b) }
  }

  claim never panics

  last = latest(@order, nodes) else return true
  nodes.all(node => node == last or @graph.has_edge(last, node))
}

// For each node, how many neighbors it has, and how many corners: pairs of those that aren't
// joined.
type CornerCounts { degrees: List<Int>, counts: List<i128> }

fn Structure.count_corners(self) -> CornerCounts {
  claim result.is_within(@graph.node_count(), @graph.node_count())
  claim never panics

  var corners = CornerCounts {
    degrees: @forest.earlier.map(row => row.size),
    counts: List.filled(@graph.node_count(), i128(0)),
  }

  for rank, node in @order.nodes {
    invariant corners.is_within(@graph.node_count(), rank)

    corners.attach(@forest.earlier[node])
  }

  corners
}

// Counts a new node whose neighbors are this clique. Each member gains a corner for each neighbor
// that it has outside the clique.
fn CornerCounts.attach(edit self, clique: [Int]) {
  proved require @can_count(clique)
  claim @moves_from(old self, clique)
  claim never panics

  for done, node in clique {
    invariant @moves_from(old self, clique[..done])

    @degrees[node] += 1
    @counts[node] += @degrees[node] - clique.size
  }
}

fn CornerCounts.detach(edit self, clique: [Int]) {
  proved require @can_count(clique)
  claim @moves_from(old self, clique)
  claim never panics

  for done, node in clique {
    invariant @moves_from(old self, clique[..done])

    @counts[node] -= @degrees[node] - clique.size
    @degrees[node] -= 1
  }
}
