// Recognizes chordal graphs, in which every loop of four or more nodes has an edge across it, and
// uses their structure to solve problems that are hard on other graphs.

pub module

part src/structure, src/ancestors, src/cliques, src/coloring, src/independent_sets
part src/safe_edges, src/ends, src/completion, src/between, src/added_edges
part src/definitions/completions
part src/lemmas/open_corners
part src/lemmas/completion
part src/lemmas/no_fill
part src/lemmas/between
part src/lemmas/added_edges
part src/lemmas/ends
part src/lemmas/independent_sets
part src/lemmas/safe_edges
part src/lemmas/unsafe_edges

import ./src/elimination { Elimination }
import ./src/graphs { lower_first }
import ./src/holes { Corner }
import ./src/lex_bfs { is_lexicographic, ties }
import ./src/min_degree
import ./src/order_fill { OrderFill }
import ./src/orders {
  Order, are_earlier_neighbors, earlier_neighbors, is_latest, latest, latest_place,
}
import ./src/rising_lists { is_rising, is_subset, with_node }
import ./src/thinning

pub type Graph = graphs.Graph
pub type BadEdge = graphs.BadEdge

// A hole is a loop of at least four nodes with no edge across it. Its nodes are listed in order
// around it, and the last is joined to the first.
pub type Verdict = chordal(Structure) | hole(List<Int>)

// Tests whether a graph is chordal. That takes time linear in its size, times a binary search.
pub fn recognize(take graph: Graph) -> Verdict {
  claim match result {
    :chordal(structure) => identical(structure.graph, graph) and graph.is_chordal()
    :hole(nodes) => graph.is_hole(nodes)
  }

  claim never panics
  claim terminates

  order = lex_bfs.search(graph)
  forest = Forest(graph, order)
  if find_open_corner(graph, order, forest) is some(corner) {
    proof has_a_bypass(graph, order, corner)
    return :hole(holes.through(graph, corner) else panic("the first open corner is on a hole"))
  }

  structure = Structure { jumps: forest.jumps(graph, order), graph, order, forest }
  proof has_no_hole(structure)
  :chordal(structure)
}
