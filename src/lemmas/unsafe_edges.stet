// Why an edge that has no shield makes a hole.
//
// From each end, climb the forest and leave by a way out that isn't a common neighbor. Both climbs
// arrive in one clique, so together they're a detour between the ends. With its shortcuts taken, it
// closes a hole with the new edge.

part of chordal

// A walk that avoids the common neighbors of `a` and `b`. It may stay on a node or come back to it.
spec fn is_detour(graph: Graph, a: Int, b: Int, walk: [Int], first: Int, last: Int) -> Bool {
  walk.size > 0
    and walk[0] == first
    and walk[walk.size - 1] == last
    and (every node in walk { graph.has_node(node) and not graph.joins_both(node, a, b) })
    and every i in 1..walk.size { walk[i - 1] == walk[i] or graph.joins(walk[i - 1], walk[i]) }
}

proof fn unshielded_is_unsafe(
  structure: Structure,
  a: Int,
  b: Int,
  from: Int,
  above_a: Int,
  above_b: Int,
) {
  spec graph = structure.graph

  require graph.has_node(a), graph.has_node(b), a != b, not graph.joins(a, b)
  require structure.follows_common_neighbors(a, b, from)
  require structure.climbs_to(a, from, above_a), not structure.is_shield(above_a, a, b)
  require structure.climbs_to(b, from, above_b), not structure.is_shield(above_b, b, a)

  claim every larger: Graph {
    if larger.adds_edge(graph, a, b) { not larger.is_chordal() }
  }

  walk = detour(structure, a, b, from, above_a, above_b)
  prove every larger: Graph {
    if larger.adds_edge(graph, a, b) { not larger.is_chordal() }
  } by {
    detour_closes_a_hole(graph, a, b, walk, larger)
  }
}

spec fn detour(
  structure: Structure,
  a: Int,
  b: Int,
  from: Int,
  above_a: Int,
  above_b: Int,
) -> [Int] {
  opaque
  spec graph = structure.graph

  require graph.has_node(a), graph.has_node(b), a != b, not graph.joins(a, b)
  require structure.follows_common_neighbors(a, b, from)
  require structure.climbs_to(a, from, above_a), not structure.is_shield(above_a, a, b)
  require structure.climbs_to(b, from, above_b), not structure.is_shield(above_b, b, a)

  claim is_detour(graph, a, b, result, a, b)

  if structure.order.rank(above_a) >= from and structure.lies_under(b, above_a) {
    up_from_a = ascent(structure, a, b, from, a, above_a)
    return meeting(structure, a, b, up_from_a, ascent(structure, a, b, from, b, above_a))
  }

  if structure.order.rank(above_b) >= from and structure.lies_under(a, above_b) {
    up_from_a = ascent(structure, a, b, from, a, above_b)
    return meeting(structure, a, b, up_from_a, ascent(structure, a, b, from, b, above_b))
  }

  from_a = escape(structure, a, b, from, above_a)
  from_b = escape(structure, b, a, from, above_b)
  meeting(structure, a, b, from_a, from_b)
}

// Joins a detour from each end, whose last nodes are the same or are neighbors.
spec fn meeting(structure: Structure, a: Int, b: Int, from_a: [Int], from_b: [Int]) -> [Int] {
  opaque
  spec graph = structure.graph

  require from_a.size > 0, from_b.size > 0

  spec end_a = from_a[from_a.size - 1]
  spec end_b = from_b[from_b.size - 1]

  require is_detour(graph, a, b, from_a, a, end_a), is_detour(graph, a, b, from_b, b, end_b)
  require end_a == end_b or graph.joins(end_a, end_b)

  claim is_detour(graph, a, b, result, a, b)

  back = from_b.reversed()
  prove is_detour(structure.graph, a, b, back, end_b, b)
  from_a + back
}

// The path up the forest from a node, which stays later than every common neighbor.
spec fn ascent(structure: Structure, a: Int, b: Int, from: Int, node: Int, top: Int) -> [Int] {
  opaque

  require structure.follows_common_neighbors(a, b, from), structure.graph.has_node(node)
  require structure.lies_under(node, top), structure.order.rank(top) >= from
  decreases structure.order.rank(node)
  claim is_detour(structure.graph, a, b, result, node, top)

  if node == top { return [node] }
  parent = structure.forest.parents[node] else return []
  prove structure.graph.joins(node, parent)
  [node] + ascent(structure, a, b, from, parent, top)
}

// A detour from `a` to an earlier neighbor of the latest common neighbor.
spec fn escape(structure: Structure, a: Int, b: Int, from: Int, top: Int) -> [Int] {
  opaque
  spec graph = structure.graph

  require graph.has_node(a), graph.has_node(b), structure.follows_common_neighbors(a, b, from)
  require structure.climbs_to(a, from, top), not structure.is_shield(top, a, b)
  require structure.order.rank(top) < from or not structure.lies_under(b, top)

  claim from > 0 and result.size > 0 and is_detour(graph, a, b, result, a, result[result.size - 1])
  claim structure.forest.earlier[structure.order.nodes[from - 1]].has(result[result.size - 1])

  if structure.order.rank(top) < from { return [a] }

  ways_out = structure.forest.earlier[top]
  prove any node in ways_out { not graph.joins_both(node, a, b) }
  at = ways_out.find_where(node => not structure.graph.joins_both(node, a, b)) else return []
  latest_common = structure.order.nodes[from - 1]
  proof leaves_by_a_way_out(structure, top, a, latest_common)
  prove graph.joins(latest_common, ways_out[at]) and graph.joins(top, ways_out[at])
  ascent(structure, a, b, from, a, top) + [ways_out[at]]
}

spec fn has_shortcut(graph: Graph, walk: [Int], i: Int, j: Int) -> Bool {
  0 <= i < j < walk.size and (walk[i] == walk[j] or (j > i + 1 and graph.joins(walk[i], walk[j])))
}

proof fn detour_closes_a_hole(graph: Graph, a: Int, b: Int, walk: [Int], larger: Graph) {
  require is_detour(graph, a, b, walk, a, b), a != b, not graph.joins(a, b)
  require larger.adds_edge(graph, a, b)
  decreases walk.size
  claim not larger.is_chordal()

  if any j in 0..walk.size, i in 0..j { has_shortcut(graph, walk, i, j) } {
    prove every j in 0..walk.size, i in 0..j {
      if has_shortcut(graph, walk, i, j) { not larger.is_chordal() }
    } by {
      detour_closes_a_hole(graph, a, b, shortened(graph, a, b, walk, i, j), larger)
    }
  } else {
    direct_detour_is_a_hole(graph, a, b, walk, larger)
  }
}

spec fn shortened(graph: Graph, a: Int, b: Int, walk: [Int], i: Int, j: Int) -> [Int] {
  opaque

  require is_detour(graph, a, b, walk, a, b), has_shortcut(graph, walk, i, j)
  claim is_detour(graph, a, b, result, a, b) and result.size < walk.size

  if walk[i] == walk[j] { walk[..i] + walk[j..] } else { walk[..=i] + walk[j..] }
}

proof fn direct_detour_is_a_hole(graph: Graph, a: Int, b: Int, walk: [Int], larger: Graph) {
  require is_detour(graph, a, b, walk, a, b), a != b, not graph.joins(a, b)
  require larger.adds_edge(graph, a, b)
  require every j in 0..walk.size, i in 0..j { not has_shortcut(graph, walk, i, j) }
  claim larger.is_hole(walk) and not larger.is_chordal()

  // Two nodes would be the missing edge, and the middle one of three would be a common neighbor.
  prove walk.size >= 4

  pigeonhole_in_range(walk, node => node, 0, graph.node_count())
}
