// Says which nodes an order of elimination would join, without listing its fill, which for a poor
// order may be nearly every pair of nodes.
//
// A node's parent in the order's elimination tree is the first to go of its remaining neighbors. A
// node gets joined to a later one just when that one has an edge into its subtree. The tree is laid
// out along a line, with each subtree in one stretch, so finding such an edge is a binary search.

import ./graphs { Graph }
import ./lex_bfs { Order }
import ./subtrees { Subtrees }

// The tree's nodes are ranks in the order. `spots[node]` is where the node's neighbors lie on the
// line, from first to last.
pub type OrderFill { pub readonly order: Order, subtrees: Subtrees, spots: List<List<Int>> }

pub fn OrderFill.new(graph: Graph, take order: Order) -> OrderFill {
  subtrees = Subtrees(elimination_tree(graph, order))
  spots = List.filled_by(graph.node_count(), node => {
    graph.neighbors(node).map(other => subtrees.starts[order.ranks[other]]).sorted()
  })

  OrderFill { order, subtrees, spots }
}

// Liu's algorithm. It returns the rank of each rank's parent, or the number of nodes for a root.
fn elimination_tree(graph: Graph, order: Order) -> List<Int> {
  root = graph.node_count()
  var parents = List.filled(root, root), shortcuts = List.filled(root, root)
  for rank, node in order.nodes {
    for other in graph.neighbors(node) {
      // This climbs to the top of the neighbor's tree so far, and shortens the way for next time.
      var at = order.ranks[other]
      while at < rank {
        next = replace(edit shortcuts[at], rank)
        if next == root { parents[at] = rank }
        at = next
      }
    }
  }

  parents
}

// Whether the order would leave every two of these nodes joined. It joins the later neighbors of
// each node, so it's enough that the first of them is joined to the rest.
pub fn OrderFill.is_clique(self, nodes: [Int]) -> Bool {
  first = nodes.min_by(node => @order.ranks[node]) else return true
  nodes.all(node => node == first or @joins_later(first, node))
}

fn OrderFill.joins_later(self, node: Int, later: Int) -> Bool {
  top = @order.ranks[node]
  start = @subtrees.starts[top]
  spot = @spots[later].get(@spots[later].partition_point(spot => spot < start)) else return false
  start <= spot < start + @subtrees.sizes[top]
}
