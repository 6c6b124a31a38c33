// What the package knows about a chordal graph, and the check that it has to pass.

part of chordal

// A chordal graph, with a perfect order of its nodes: each one's earlier neighbors form a clique.
// Only `recognize` makes one.
pub type Structure { pub readonly graph: Graph, order: Order, forest: Forest, jumps: List<Int> }
  claim @forest.describes(@graph, @order)
  claim every row in @forest.earlier { @graph.is_clique(row) }
  claim @jumps.size == @graph.node_count()
  claim every node, jump in @jumps { @forest.can_jump(@order, node, jump) }

// For each node, its neighbors that come earlier in the order, and the latest of those, which is
// its parent. The parents form what's known as the elimination forest.
type Forest { earlier: List<List<Int>>, parents: List<Int?> }

fn Forest.new(graph: Graph, order: Order) -> Forest {
  require order.nodes.size == graph.node_count()
  claim result.describes(graph, order)

  earlier = List.filled_by(graph.node_count(), node => earlier_neighbors(graph, order, node))
  Forest { earlier, parents: earlier.map(row => latest(order, row)) }
}

// Returns the first node whose earlier neighbors aren't a clique, with two of them that aren't
// joined. It's enough to test them against the parent, whose own are a clique already.
fn find_open_corner(graph: Graph, order: Order, forest: Forest) -> Corner? {
  proved require forest.describes(graph, order)
  claim if result is none {
    every row in forest.earlier { graph.is_clique(row) }
  }

  claim if result is some(corner) { corner.is_in(graph) and is_in_order(order, corner) }

  for rank, node in order.nodes {
    invariant every done in 0..rank { graph.is_clique(forest.earlier[order.nodes[done]]) }

    parent = forest.parents[node] else continue
    for other in forest.earlier[node] {
      if other != parent and not graph.has_edge(parent, other) {
        return Corner { node, left: parent, right: other }
      }
    }

    prove every other in forest.earlier[node] {
      other == parent or forest.earlier[parent].has(other)
    }

    prove graph.is_clique(forest.earlier[parent])
  }

  none
}

// Returns the perfect order reversed, so that each node's later neighbors form a clique.
// Eliminating the variables of a sparse symmetric system in this order fills in no new entries.
pub fn Structure.elimination_order(self) -> List<Int> {
  claim result.size == @graph.node_count()
  claim every node in 0..@graph.node_count() { result.has(node) }
  claim every i in 0..result.size, j in i + 1..result.size, k in j + 1..result.size {
    if @graph.joins(result[i], result[j]) and @graph.joins(result[i], result[k]) {
      @graph.joins(result[j], result[k])
    }
  }

  claim never panics
  claim terminates

  @order.nodes.reversed()
}

spec fn Forest.describes(self, graph: Graph, order: Order) -> Bool {
  size = graph.node_count()
  order.nodes.size == size
    and @earlier.size == size
    and @parents.size == size
    and (every node in 0..size { are_earlier_neighbors(graph, order, node, @earlier[node]) })
    and every node in 0..size { is_latest(order, @earlier[node], @parents[node]) }
}

proof fn has_no_hole(structure: Structure) {
  claim structure.graph.is_chordal()

  prove every nodes: List<Int> { not structure.graph.is_hole(nodes) } by {
    is_no_hole(structure, nodes)
  }
}

proof fn is_no_hole(structure: Structure, nodes: [Int]) {
  claim not structure.graph.is_hole(nodes)

  structure.order.leaves_no_hole(structure.graph, nodes)
}
