// Climbs the elimination forest in a logarithmic number of steps, however deep it is.
//
// Besides its parent, each node has one jump to a further ancestor. The jumps' lengths are the
// digits of skew-binary numbers, as in Myers's random-access stack.

part of chordal

// A root jumps to itself.
fn Forest.jumps(self, graph: Graph, order: Order) -> List<Int> {
  proved require @describes(graph, order)
  claim result.size == graph.node_count()
  claim every node, jump in result { @can_jump(order, node, jump) }

  var jumps = graph.nodes(), depths = List.filled(graph.node_count(), 0)
  for rank, node in order.nodes {
    invariant every other, jump in jumps {
      if order.rank(other) < rank { @can_jump(order, other, jump) } else { jump == other }
    }

    parent = @parents[node] else continue
    near = jumps[parent]
    far = jumps[near]
    proof under_is_transitive(self, order, parent, near, far)
    depths[node] = depths[parent] + 1
    are_level = depths[parent] - depths[near] == depths[near] - depths[far]
    jumps[node] = if are_level { far } else { parent }
  }

  jumps
}

// Returns the highest node that can be reached by going up through ranks of `from` or more.
fn Structure.climb(self, node: Int, from: Int) -> Int {
  require 0 <= node < @graph.node_count()
  claim @climbs_to(node, from, result)

  var at = node
  loop {
    invariant at == node or @order.rank(at) >= from
    decreases @order.rank(at)

    parent = @forest.parents[at] else return at
    if @order.ranks[parent] < from { return at }
    next = if @order.ranks[@jumps[at]] >= from { @jumps[at] } else { parent }
    proof under_is_transitive(@forest, @order, node, at, next)
    at = next
  }
}

// Whether `top` is the node itself or one of its ancestors.
fn Structure.is_under(self, node: Int, top: Int) -> Bool {
  require 0 <= node < @graph.node_count(), 0 <= top < @graph.node_count()
  claim result == @lies_under(node, top)

  reached = @climb(node, @order.ranks[top])
  proof ancestors_form_a_line(@forest, @order, node, reached, top)
  reached == top
}

spec fn Structure.climbs_to(self, node: Int, from: Int, top: Int) -> Bool {
  @graph.has_node(top)
    and @lies_under(node, top)
    and (top == node or @order.rank(top) >= from)
    and every other in @forest.earlier[top] { @order.rank(other) < from }
}

spec fn Structure.lies_under(self, node: Int, top: Int) -> Bool {
  @forest.lies_under(@order, node, top)
}

spec fn Forest.lies_under(self, order: Order, node: Int, top: Int) -> Bool {
  decreases order.rank(node) + 1
  claim if result { node == top or 0 <= order.rank(top) < order.rank(node) }

  if node == top { return true }
  if not 0 <= node < @parents.size { return false }
  parent = @parents[node] else return false
  0 <= order.rank(parent) < order.rank(node) and @lies_under(order, parent, top)
}

spec fn Forest.can_jump(self, order: Order, node: Int, jump: Int) -> Bool {
  0 <= node < @parents.size
    and 0 <= jump < @parents.size
    and @lies_under(order, node, jump)
    and (jump != node or @parents[node] is none)
}

proof fn under_is_transitive(forest: Forest, order: Order, low: Int, middle: Int, high: Int) {
  require forest.lies_under(order, low, middle), forest.lies_under(order, middle, high)
  claim forest.lies_under(order, low, high)
}

proof fn ancestors_form_a_line(forest: Forest, order: Order, node: Int, low: Int, high: Int) {
  require forest.lies_under(order, node, low)
  claim if forest.lies_under(order, node, high) and order.rank(high) <= order.rank(low) {
    forest.lies_under(order, low, high)
  }
}
