// Finds the ends of the edges that a node shields, which are the nodes joined to all its ways out.
//
// Below the node's parent, an end's own parent is an end too. So a walk down the forest can stop at
// each node that isn't one, and never looks at most of a hub's neighbors.

part of chordal

// A parent's later neighbors, grouped by their own parents. Any parent is a way out for each of its
// children, so their walks can keep to these. The roots' family has every node.
type Family { children: Map<Int?, List<Int>> }

fn Family.children_of(self, parent: Int?) -> [Int] {
  children = @children.get(parent) else return []
  children
}

fn Structure.family_of(self, parent: Int?) -> Family {
  proved require if parent is some(node) { @graph.has_node(node) }
  claim @is_family(result, parent)

  members = if parent is some(node) {
    @graph.neighbors(node).filter(other => @order.ranks[other] > @order.ranks[node])
  } else {
    @graph.nodes()
  }

  prove every node: Int { members.has(node) == @is_in_family(node, parent) }
  Family { children: members.group_by(node => @forest.parents[node]) }
}

// The ends outside a node's subtree are either its parent's earlier neighbors, or under a sibling.
fn Structure.outer_ends(self, family: Family, top: Int) -> List<Int> {
  proved require @graph.has_node(top), @is_family(family, @forest.parents[top])
  claim every node: Int {
    result.has(node) == (@is_end(top, node) and not @lies_under(node, top))
  }

  var ends = List<Int>()
  siblings = family.children_of(@forest.parents[top])
  for done, sibling in siblings {
    invariant every seen in siblings[..done], node: Int {
      if seen != top and @is_end(top, node) and @lies_under(node, seen) { ends.has(node) }
    }

    if sibling == top { continue }
    proof siblings_are_apart(self, top, sibling)
    ends.append(@ends_under(family, top, sibling))
  }

  if @forest.parents[top] is some(parent) {
    // Each of them is an end, unless it's a way out itself.
    proof ends_above(self, top, parent)
    ends.append(@forest.earlier[parent].filter(node => not @graph.has_edge(top, node)))
  }

  prove every node: Int {
    if @is_end(top, node) and not @lies_under(node, top) { ends.has(node) }
  } by {
    end_is_above_or_beside(self, top, node)
  }

  ends
}

// Walks down a level at a time from `start`, which is `top` or one of its siblings.
fn Structure.ends_under(self, family: Family, top: Int, start: Int) -> List<Int> {
  proved require @are_siblings(top, start), @is_family(family, @forest.parents[top])
  claim every node: Int {
    result.has(node) == (@is_end(top, node) and @lies_under(node, start))
  }

  proof if not @is_end(top, start) { no_end_is_under(self, top, start) }
  if not @joins_ways_out(start, top) { return [] }

  var ends = List<Int>(), level: List<Int> = [start]
  spec var depth = 0
  while not level.is_empty() {
    invariant every node in ends { @is_end(top, node) and @lies_under(node, start) }
    invariant every node in level {
      @is_end(top, node) and @lies_under(node, start) and @order.rank(node) >= depth
    }

    invariant every node: Int {
      if @is_end(top, node) and @lies_under(node, start) {
        ends.has(node) or any above in level { @lies_under(node, above) }
      }
    }

    decreases @graph.node_count() - depth

    prove depth <= @order.rank(level[0]) < @graph.node_count()
    ends.extend(level)
    next = @ends_just_below(family, top, level)
    proof next_level_covers(self, top, start, level, next)
    level = next
    spec depth += 1
  }

  ends
}

fn Structure.ends_just_below(self, family: Family, top: Int, level: [Int]) -> List<Int> {
  proved require @graph.has_node(top), @is_family(family, @forest.parents[top])
  proved require every node in level {
    @order.rank(node) > @order.rank(@forest.parents[top] else -1)
  }

  claim @are_ends_just_below(top, level, result)

  var ends = List<Int>()
  for done, node in level {
    invariant @are_ends_just_below(top, level[..done], ends)

    ends.append(family.children_of(node).filter(child => @joins_ways_out(child, top)))
  }

  ends
}

fn Structure.joins_ways_out(self, node: Int, top: Int) -> Bool {
  require 0 <= top < @graph.node_count()
  claim result == @graph.joins_all(node, @forest.earlier[top])

  @forest.earlier[top].all(way_out => @graph.has_edge(node, way_out))
}

spec fn Structure.is_end(self, top: Int, node: Int) -> Bool {
  @graph.has_node(top) and @graph.has_node(node) and @graph.joins_all(node, @forest.earlier[top])
}

spec fn Structure.are_siblings(self, a: Int, b: Int) -> Bool {
  @graph.has_node(a) and @graph.has_node(b) and @forest.parents[a] == @forest.parents[b]
}

spec fn Structure.is_in_family(self, node: Int, parent: Int?) -> Bool {
  @graph.has_node(node)
    and if parent is some(head) { @forest.earlier[node].has(head) } else { true }
}

spec fn Structure.is_family(self, family: Family, parent: Int?) -> Bool {
  (every above, children in family.children {
    every node in children { @graph.has_node(node) and @forest.parents[node] == above }
  })
    and every node in 0..@graph.node_count() {
      if @is_in_family(node, parent) {
        family.children.get(@forest.parents[node]) is some(children) and children.has(node)
      }
    }
}

spec fn Structure.are_ends_just_below(self, top: Int, level: [Int], ends: [Int]) -> Bool {
  every node: Int {
    ends.has(node)
      == (@is_end(top, node) and @forest.parents[node] is some(parent) and level.has(parent))
  }
}
