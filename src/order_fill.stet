// Says which nodes an order of elimination would join, without listing its fill, which for a poor
// order may be nearly every pair of nodes.
//
// A node's parent in the order's elimination tree is the first to go of its remaining neighbors. A
// node gets joined to a later one just when that one has an edge into its subtree. The tree is laid
// out along a line, with each subtree in one stretch, so finding such an edge is a binary search.

part lemmas/order_fill

import ./graphs { Graph }
import ./orders { Order }
import ./subtrees { Subtrees, lies_under }

// The tree's nodes are ranks in the order. `spots[node]` is where the node's neighbors lie on the
// line, from first to last.
pub type OrderFill { pub readonly order: Order, subtrees: Subtrees, spots: List<List<Int>> }
  claim @order.nodes.size == @spots.size == @subtrees.parents.size

pub fn OrderFill.new(graph: Graph, take order: Order) -> OrderFill {
  proved require order.nodes.size == graph.node_count()
  claim identical(result.order, order) and result.describes(graph)
  claim never panics
  claim terminates

  proof has_filled_edges(graph, order)
  subtrees = Subtrees(elimination_tree(graph, order))
  spots = List.filled_by(graph.node_count(), node => spots_of(graph, order, subtrees, node))
  OrderFill { order, subtrees, spots }
}

fn spots_of(graph: Graph, order: Order, subtrees: Subtrees, node: Int) -> List<Int> {
  proved require 0 <= node < graph.node_count() == order.nodes.size
  proved require subtrees.parents.size == order.nodes.size
  claim are_spots(graph, order, subtrees, node, result)

  graph.neighbors(node).map(other => subtrees.starts[order.ranks[other]]).sorted()
}

// Liu's algorithm. It returns the rank of each rank's parent, or the number of nodes for a root.
fn elimination_tree(graph: Graph, order: Order) -> List<Int> {
  proved require order.nodes.size == graph.node_count(), is_filled(graph, order)
  claim are_links(graph, order, result)
  claim never panics
  claim terminates

  root = graph.node_count()
  var parents = List.filled(root, root), shortcuts = List.filled(root, root)
  for rank, node in order.nodes {
    invariant are_links(graph, order, parents) and are_links(graph, order, shortcuts)

    for other in graph.neighbors(node) {
      invariant are_links(graph, order, parents) and are_links(graph, order, shortcuts)

      // This climbs to the top of the neighbor's tree so far, and shortens the way for next time.
      var at = order.ranks[other]
      while at < rank {
        invariant are_links(graph, order, parents) and are_links(graph, order, shortcuts)
        invariant at >= 0 and (at >= rank or joins(graph, order, order.nodes[at], node))
        decreases root - at

        next = replace(edit shortcuts[at], rank)
        if next == root { parents[at] = rank }
        prove if next < rank {
          closes(graph, order, order.nodes[at], order.nodes[next], node)
        }

        at = next
      }
    }
  }

  parents
}

// Returns two of these nodes that the order wouldn't join. It joins the later neighbors of each
// node, so there are none if the first of them is joined to the rest.
pub fn OrderFill.find_gap(self, nodes: [Int]) -> (Int, Int)? {
  proved require every node in nodes { 0 <= node < @order.nodes.size }
  claim if result is some((a, b)) { nodes.has(a) and nodes.has(b) }
  claim every graph: Graph {
    if result is none and @describes(graph) { joins_all(graph, @order, nodes) }
  }

  claim never panics

  first = try nodes.min_by(node => @order.ranks[node])
  at = try nodes.find_where(node => node != first and not @joins_later(first, node))
  (first, nodes[at])
}

fn OrderFill.joins_later(self, node: Int, later: Int) -> Bool {
  proved require 0 <= @order.rank(node) < @order.rank(later)
  claim every graph: Graph {
    if result and @describes(graph) { joins(graph, @order, node, later) }
  }

  claim never panics

  top = @order.ranks[node]
  start = @subtrees.starts[top]
  spot = @spots[later].get(@spots[later].partition_point(spot => spot < start)) else return false
  is_inside = start <= spot < start + @subtrees.sizes[top]
  prove every graph: Graph, low: Int {
    if is_inside
        and 0 <= low < @spots.size
        and @describes(graph)
        and graph.joins(later, @order.nodes[low])
        and @subtrees.starts[low] == spot {
      joins(graph, @order, node, later)
    }
  } by {
    reaches_the_top(graph, @order, @subtrees.parents, low, top, later)
  }

  is_inside
}

pub spec fn OrderFill.describes(self, graph: Graph) -> Bool {
  @order.nodes.size == graph.node_count()
    and is_filled(graph, @order)
    and are_links(graph, @order, @subtrees.parents)
    and every node, spots in @spots { are_spots(graph, @order, @subtrees, node, spots) }
}

pub spec fn joins(graph: Graph, order: Order, a: Int, b: Int) -> Bool {
  opaque

  graph.joins_in_order(order.nodes, a, b)
}

pub spec fn joins_all(graph: Graph, order: Order, nodes: [Int]) -> Bool {
  every a in nodes, b in nodes { a == b or joins(graph, order, a, b) }
}

// All that the proofs need to know about the edges that an order leaves.
pub spec fn is_filled(graph: Graph, order: Order) -> Bool {
  count = order.nodes.size
  (every a: Int, b: Int { keeps_edge(graph, order, a, b) })
    and every node in 0..count, a in 0..count, b in 0..count { closes(graph, order, node, a, b) }
}

pub spec fn keeps_edge(graph: Graph, order: Order, a: Int, b: Int) -> Bool {
  joins(graph, order, a, b) == joins(graph, order, b, a)
    and (joins(graph, order, a, b) or not graph.joins(a, b))
}

// If two later nodes are both joined to this one, they're joined to each other.
pub spec fn closes(graph: Graph, order: Order, node: Int, a: Int, b: Int) -> Bool {
  if a != b
      and order.rank(node) < order.rank(a)
      and order.rank(node) < order.rank(b)
      and joins(graph, order, node, a)
      and joins(graph, order, node, b) {
    joins(graph, order, a, b)
  } else {
    true
  }
}

// Each rank is linked to the root, or to a later rank that it gets joined to.
spec fn are_links(graph: Graph, order: Order, links: [Int]) -> Bool {
  links.size == order.nodes.size and every rank, link in links {
    rank < link <= links.size
      and (link == links.size or joins(graph, order, order.nodes[rank], order.nodes[link]))
  }
}

spec fn are_spots(graph: Graph, order: Order, subtrees: Subtrees, node: Int, spots: [Int]) -> Bool {
  order.nodes.size == subtrees.parents.size and every spot in spots {
    any rank, other in order.nodes { graph.joins(node, other) and subtrees.starts[rank] == spot }
  }
}
