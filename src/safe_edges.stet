// Which edges can be added to a chordal graph without making a hole.
//
// A new edge makes a hole just when some path between its ends avoids all of their common
// neighbors. The only ways out of a subtree of the elimination forest are its top node's earlier
// neighbors. So an edge is safe if it leaves a subtree whose ways out are all common neighbors of
// its ends, and we say that the top node shields it. Every safe edge has such a shield.

part of chordal

// Whether the graph lacks this edge, and would still be chordal with it. Two edges that are each
// safe may not be safe together.
pub fn Structure.is_safe_edge(self, a: Int, b: Int) -> Bool {
  require 0 <= a < @graph.node_count(), 0 <= b < @graph.node_count()
  claim if result { a != b and not @graph.joins(a, b) }
  claim every larger: Graph {
    if larger.adds_edge(@graph, a, b) and not @graph.joins(a, b) { result == larger.is_chordal() }
  }

  claim if result { @has_shield(a, b) }
  claim never panics
  claim terminates

  // A shield's parent would be the latest common neighbor, which leaves one to try for each end.
  from = @rank_after_common_neighbors(a, b)
  above_a = @climb(a, from)
  above_b = @climb(b, from)
  is_safe = @shields(above_a, a, b) or @shields(above_b, b, a)
  proof shielded_is_safe(self, above_a, a, b)
  proof shielded_is_safe(self, above_b, b, a)
  proof if not is_safe and a != b and not @graph.joins(a, b) {
    unshielded_is_unsafe(self, a, b, from, above_a, above_b)
  }

  is_safe
}

// Returns each node that this one could safely be joined to, in rising order.
pub fn Structure.safe_partners(self, node: Int) -> List<Int> {
  require 0 <= node < @graph.node_count()
  claim is_rising(result)
  claim every other: Int {
    result.has(other) == (@graph.has_node(other) and @is_safe_edge(node, other))
  }

  claim never panics
  claim terminates

  @graph.nodes().filter(other => @is_safe_edge(node, other))
}

// Returns each edge that's safe on its own, in rising order and with its lower node first. There
// may be one for nearly every pair of nodes, and `safe_partners` lists them a node at a time.
pub fn Structure.safe_edges(self) -> List<(Int, Int)> {
  claim every j in 0..result.size, i in 0..j { result[i] < result[j] }
  claim every (a, b) in result { 0 <= a < b < @graph.node_count() and not @graph.joins(a, b) }
  claim every a: Int, b: Int, larger: Graph {
    if a < b and larger.adds_edge(@graph, a, b) and not @graph.joins(a, b) {
      result.has((a, b)) == larger.is_chordal()
    }
  }

  claim never panics
  claim terminates

  edges = @shielded_edges()
  prove every (a, b) in edges { 0 <= a < b < @graph.node_count() and not @graph.joins(a, b) } by {
    any_shield_will_do(self, a, b)
  }

  prove every a: Int, b: Int, larger: Graph {
    if a < b and larger.adds_edge(@graph, a, b) and not @graph.joins(a, b) {
      edges.has((a, b)) == larger.is_chordal()
    }
  } by {
    prove @is_safe_edge(a, b) == larger.is_chordal()
    if @has_shield(a, b) { any_shield_will_do(self, a, b) }
  }

  edges
}

fn Structure.shielded_edges(self) -> List<(Int, Int)> {
  claim every j in 0..result.size, i in 0..j { result[i] < result[j] }
  claim every a: Int, b: Int { result.has((a, b)) == (a < b and @has_shield(a, b)) }

  // Any order would do, but in the search's order a node's neighbors are still in the cache.
  var edges = @edges_shielded_by_children(none)
  for rank, parent in @order.nodes {
    invariant every (a, b) in edges { a < b and @has_shield(a, b) }
    invariant every top: Int, a: Int, b: Int {
      if @is_shield(top, a, b) and @order.rank(@forest.parents[top] else -1) < rank {
        edges.has(lower_first(a, b))
      }
    }

    edges.append(@edges_shielded_by_children(parent))
  }

  // An edge may have a shield at each end.
  edges.sort()
  edges.dedup()
  edges
}

// The roots count as the children of none.
fn Structure.edges_shielded_by_children(self, parent: Int?) -> List<(Int, Int)> {
  proved require if parent is some(node) { @graph.has_node(node) }
  claim every (a, b) in result { a < b and @has_shield(a, b) }
  claim every top: Int, a: Int, b: Int {
    if @is_shield(top, a, b) and @forest.parents[top] == parent { result.has(lower_first(a, b)) }
  }

  family = @family_of(parent)
  tops = family.children_of(parent)
  var edges = List<(Int, Int)>()
  for done, top in tops {
    invariant every seen in tops[..done], a: Int, b: Int {
      if @is_shield(seen, a, b) { edges.has(lower_first(a, b)) }
    }

    edges.append(@edges_shielded_by(family, top))
  }

  edges
}

fn Structure.edges_shielded_by(self, family: Family, top: Int) -> List<(Int, Int)> {
  proved require @graph.has_node(top), @is_family(family, @forest.parents[top])
  claim every (a, b) in result { a < b and (@is_shield(top, a, b) or @is_shield(top, b, a)) }
  claim every a: Int, b: Int {
    if @is_shield(top, a, b) { result.has(lower_first(a, b)) }
  }

  // The outer ends come first, since a node of a large clique may have none, and many inner ones.
  outer_ends = @outer_ends(family, top)
  if outer_ends.is_empty() { return [] }
  inner_ends = @ends_under(family, top, top)

  all_pairs(inner_ends, outer_ends)
}

fn all_pairs(these: [Int], those: [Int]) -> List<(Int, Int)> {
  claim every a in these, b in those { result.has(lower_first(a, b)) }
  claim every pair in result {
    any a in these, b in those { pair == lower_first(a, b) }
  }

  var pairs = List<(Int, Int)>()
  for a in these {
    for b in those { pairs.push(lower_first(a, b)) }
  }

  pairs
}

// If two nodes aren't joined, each of their common neighbors comes before the later of them.
fn Structure.rank_after_common_neighbors(self, a: Int, b: Int) -> Int {
  require 0 <= a < @graph.node_count(), 0 <= b < @graph.node_count()
  claim if a != b and not @graph.joins(a, b) { @follows_common_neighbors(a, b, result) }

  (later, other) = if @order.ranks[a] > @order.ranks[b] { (a, b) } else { (b, a) }
  var from = 0
  for done, node in @forest.earlier[later] {
    invariant from == 0
      or (0 < from <= @order.nodes.size and @graph.joins_both(@order.nodes[from - 1], a, b))
    invariant every seen in @forest.earlier[later][..done] {
      if @graph.joins(other, seen) { @order.rank(seen) < from }
    }

    if @graph.has_edge(other, node) { from = max(from, @order.ranks[node] + 1) }
  }

  prove every node: Int {
    if a != b and not @graph.joins(a, b) and @graph.joins_both(node, a, b) {
      @forest.earlier[later].has(node)
    }
  } by {
    prove not (@forest.earlier[node].has(a) and @forest.earlier[node].has(b))
  }

  from
}

fn Structure.shields(self, top: Int, inside: Int, outside: Int) -> Bool {
  require 0 <= top < @graph.node_count()
  require 0 <= inside < @graph.node_count(), 0 <= outside < @graph.node_count()
  claim result == @is_shield(top, inside, outside)

  @is_under(inside, top)
    and not @is_under(outside, top)
    and @joins_ways_out(inside, top)
    and @joins_ways_out(outside, top)
}

spec fn Structure.is_shield(self, top: Int, inside: Int, outside: Int) -> Bool {
  @graph.has_node(top)
    and @graph.has_node(inside)
    and @graph.has_node(outside)
    and @lies_under(inside, top)
    and not @lies_under(outside, top)
    and @graph.joins_all(inside, @forest.earlier[top])
    and @graph.joins_all(outside, @forest.earlier[top])
}

spec fn Structure.has_shield(self, a: Int, b: Int) -> Bool {
  any top in 0..@graph.node_count() { @is_shield(top, a, b) or @is_shield(top, b, a) }
}

// Whether `from` is one more than the latest common neighbor's rank, or is 0 and there's none.
spec fn Structure.follows_common_neighbors(self, a: Int, b: Int, from: Int) -> Bool {
  (from == 0 or (0 < from <= @order.nodes.size and @graph.joins_both(@order.nodes[from - 1], a, b)))
    and every node in 0..@graph.node_count() {
      if @graph.joins_both(node, a, b) { @order.rank(node) < from }
    }
}
