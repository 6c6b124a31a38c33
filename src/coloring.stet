// Colors the nodes in order, giving each the lowest color that its earlier neighbors don't have.
// Those are a clique with it, so it never needs more colors than the largest clique has members.

part of chordal

// `colors[node]` is in `0..color_count`.
pub data Coloring { colors: List<Int>, color_count: Int }

// Colors the nodes with as few colors as possible, so that no edge joins two of the same color.
pub fn Structure.best_coloring(self) -> Coloring {
  claim @graph.is_coloring(result.colors, result.color_count)
  claim result.color_count == @largest_clique().size
  claim every color in 0..result.color_count { result.colors.has(color) }
  claim every other: Coloring {
    if @graph.is_coloring(other.colors, other.color_count) {
      result.color_count <= other.color_count
    }
  }

  claim never panics
  claim terminates

  largest = @largest_clique()
  color_count = largest.size
  node_count = @graph.node_count()
  var colors = List.filled(node_count, 0)

  // For each color, the rank of the latest node that had it among its earlier neighbors.
  var blocked_at = List.filled(color_count, -1)
  for rank, node in @order.nodes {
    invariant colors.size == node_count and every color in colors { 0 <= color < color_count }
    invariant every at in blocked_at { at < rank }
    invariant every a in 0..node_count {
      if @order.ranks[a] < rank {
        0 <= colors[a] < color_count and every b in @forest.earlier[a] { colors[a] != colors[b] }
      }
    }

    prove @graph.is_clique(@forest.earlier[node] + [node])
    colors[node] = lowest_free_color(@forest.earlier[node], colors, edit blocked_at, rank)
  }

  prove @graph.is_coloring(colors, color_count)
  proof clique_needs_colors(@graph, largest, colors, color_count)
  prove every other: Coloring {
    if @graph.is_coloring(other.colors, other.color_count) { color_count <= other.color_count }
  } by {
    clique_needs_colors(@graph, largest, other.colors, other.color_count)
  }

  Coloring { colors, color_count }
}

// Marking colors with the rank saves clearing the marks for each node.
fn lowest_free_color(neighbors: [Int], colors: [Int], edit blocked_at: [Int], rank: Int) -> Int {
  proved require neighbors.size < blocked_at.size, every at in blocked_at { at < rank }
  proved require every other in neighbors { 0 <= other < colors.size }
  proved require every color in colors { 0 <= color < blocked_at.size }
  claim every at in blocked_at { at <= rank }
  claim 0 <= result <= neighbors.size and every other in neighbors { colors[other] != result }
  claim never panics

  spec taken = neighbors.map(other => colors[other])
  for done, other in neighbors {
    invariant every color, at in blocked_at {
      at <= rank and (at == rank) == taken[..done].has(color)
    }

    blocked_at[colors[other]] = rank
  }

  prove any at in blocked_at { at != rank } by {
    if every at in blocked_at { at == rank } {
      pigeonhole(range_list(0, blocked_at.size), color => color, taken)
    }
  }

  color = blocked_at.find_where(at => at != rank)
    else panic("a node has fewer earlier neighbors than there are colors")
  proof pigeonhole(range_list(0, color), lower => lower, taken)
  color
}

proof fn clique_needs_colors(graph: Graph, clique: [Int], colors: [Int], color_count: Int) {
  require graph.is_clique(clique), graph.is_coloring(colors, color_count)
  claim clique.size <= color_count
  claim if clique.size == color_count {
    every color in 0..color_count { colors.has(color) }
  }

  pigeonhole_in_range(clique.map(node => colors[node]), color => color, 0, color_count)
}
