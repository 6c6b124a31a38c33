// Which edges can be added to a chordal graph without making a hole.
//
// A new edge makes a hole just when some path between its ends avoids all of their common
// neighbors. The only ways out of a subtree of the elimination forest are its top node's earlier
// neighbors. So an edge is safe if it leaves a subtree whose ways out are all common neighbors of
// its ends, and we say that the top node shields it. Every safe edge has such a shield.

part of chordal

// Whether the graph lacks this edge, and would still be chordal with it. Two edges that are each
// safe may not be safe together.
pub fn Structure.is_safe_edge(self, a: Int, b: Int) -> Bool {
  require 0 <= a < @graph.node_count(), 0 <= b < @graph.node_count()
  claim if result { a != b and not @graph.joins(a, b) }
  claim every larger: Graph {
    if larger.adds_edge(@graph, a, b) and not @graph.joins(a, b) { result == larger.is_chordal() }
  }

  // A shield's parent would be the latest common neighbor, which leaves one to try for each end.
  from = @rank_after_common_neighbors(a, b)
  above_a = @climb(a, from)
  above_b = @climb(b, from)
  is_safe = @shields(above_a, a, b) or @shields(above_b, b, a)
  proof shielded_is_safe(self, above_a, a, b)
  proof shielded_is_safe(self, above_b, b, a)
  proof if not is_safe and a != b and not @graph.joins(a, b) {
    unshielded_is_unsafe(self, a, b, from, above_a, above_b)
  }

  is_safe
}

// If two nodes aren't joined, each of their common neighbors comes before the later of them.
fn Structure.rank_after_common_neighbors(self, a: Int, b: Int) -> Int {
  require 0 <= a < @graph.node_count(), 0 <= b < @graph.node_count()
  claim if a != b and not @graph.joins(a, b) { @follows_common_neighbors(a, b, result) }

  (later, other) = if @order.ranks[a] > @order.ranks[b] { (a, b) } else { (b, a) }
  var from = 0
  for done, node in @forest.earlier[later] {
    invariant from == 0
      or (0 < from <= @order.nodes.size and @graph.joins_both(@order.nodes[from - 1], a, b))
    invariant every seen in @forest.earlier[later][..done] {
      if @graph.joins(other, seen) { @order.rank(seen) < from }
    }

    if @graph.has_edge(other, node) { from = max(from, @order.ranks[node] + 1) }
  }

  prove every node: Int {
    if a != b and not @graph.joins(a, b) and @graph.joins_both(node, a, b) {
      @forest.earlier[later].has(node)
    }
  } by {
    prove not (@forest.earlier[node].has(a) and @forest.earlier[node].has(b))
  }

  from
}

fn Structure.shields(self, top: Int, inside: Int, outside: Int) -> Bool {
  require 0 <= top < @graph.node_count()
  require 0 <= inside < @graph.node_count(), 0 <= outside < @graph.node_count()
  claim result == @is_shield(top, inside, outside)

  @is_inner_end(top, inside) and @is_outer_end(top, outside)
}

fn Structure.is_inner_end(self, top: Int, node: Int) -> Bool {
  require 0 <= top < @graph.node_count(), 0 <= node < @graph.node_count()
  claim result == (@lies_under(node, top) and @graph.joins_all(node, @forest.earlier[top]))

  @is_under(node, top) and @forest.earlier[top].all(way_out => @graph.has_edge(node, way_out))
}

fn Structure.is_outer_end(self, top: Int, node: Int) -> Bool {
  require 0 <= top < @graph.node_count(), 0 <= node < @graph.node_count()
  claim result == (not @lies_under(node, top) and @graph.joins_all(node, @forest.earlier[top]))

  not @is_under(node, top) and @forest.earlier[top].all(way_out => @graph.has_edge(node, way_out))
}

spec fn Structure.is_shield(self, top: Int, inside: Int, outside: Int) -> Bool {
  @graph.has_node(top)
    and @graph.has_node(inside)
    and @graph.has_node(outside)
    and @lies_under(inside, top)
    and not @lies_under(outside, top)
    and @graph.joins_all(inside, @forest.earlier[top])
    and @graph.joins_all(outside, @forest.earlier[top])
}

// Whether `from` is one more than the latest common neighbor's rank, or is 0 and there's none.
spec fn Structure.follows_common_neighbors(self, a: Int, b: Int, from: Int) -> Bool {
  (from == 0 or (0 < from <= @order.nodes.size and @graph.joins_both(@order.nodes[from - 1], a, b)))
    and every node in 0..@graph.node_count() {
      if @graph.joins_both(node, a, b) { @order.rank(node) < from }
    }
}
