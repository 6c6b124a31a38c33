# Notes

## Rules that must always hold
1. If my graph is refused, I'm shown a loop of at least four of its nodes with no edge across it.
2. If my graph is accepted, it has no such loop.
3. No edge joins two nodes of one color, and there are exactly as many colors as the largest clique
   has members.
4. The cliques that I'm given are all of the maximal cliques, each once, and nothing else.
5. No edge joins two nodes of my independent set, and no other such set is heavier.
6. Adding an edge that's called safe keeps my graph chordal, and no such edge is kept from me.
7. My graph is always either accepted or refused. Asking never panics or hangs.
8. My completed graph is chordal, and is exactly my graph, with any edges that I've added since,
   plus the fill that I'm shown. Nothing that I do with that fill can change this.
9. No fill edge is wasted: without any one of them, the graph isn't chordal.
10. If I complete my graph in an order, that call never gives me an edge that my order wouldn't have
    added.
11. An edge that I add to a completion brings no new fill if it was mine already, was fill or was
    safe. Otherwise every new fill edge touches one of its ends.

## Other rules
- A hole isn't always the graph's shortest, and may start at any of its nodes.
- A graph with no nodes is chordal. It has no maximal cliques, and needs no colors.
- Cliques, independent sets, neighbors and safe partners list their nodes in rising order. Safe
  edges are in rising order too, each once, with its lower node first.
- A node whose weight is zero or less is never in a heaviest independent set. The set's total weight
  is an `i128`, so it can't overflow.
- An edge from a node to itself is never safe. `has_edge` is false for a number that isn't a node.
- Within a caller's order, any minimal fill will do. With no order, the fill is at most 10,000 edges
  for a 30 by 30 grid, and 1,500,000 for 200 by 200.
- An added edge's new fill is all at the end that loses less old fill. If the ends tie, it's at the
  one that needs less new fill, and then at the lower.
- With under ten million fill edges, it takes seconds to complete a mesh of tens of thousands of
  nodes, a long ring or a sparse graph with a hub, or to add an edge to a completed mesh. For
  completing, that count includes the order's waste. An edge that frees millions may take longer.
