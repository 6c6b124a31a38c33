# Notes

## Open questions about the spec
- With a caller's order, how little fill is wanted? Several minimal fills may lie within what the
  order adds, and we take it that any of them will do.
- Must a large mesh take only seconds in any order that a caller gives? We take it that it needn't
  where the order leaves tens of millions of fill edges, or much waste among large cliques. README.md
  gives such shapes: a 30 by 30 by 30 grid takes 3 s with no order, and 35 s row by row.

## Rules that must always hold
1. If my graph is refused, I'm shown a loop of at least four of its nodes with no edge across it.
2. If my graph is accepted, it has no such loop.
3. No edge joins two nodes of one color, and there are exactly as many colors as the largest clique
   has members.
4. The cliques that I'm given are all of the maximal cliques, each once, and nothing else.
5. No edge joins two nodes of my independent set, and no other such set is heavier.
6. Adding an edge that's called safe keeps my graph chordal, and no such edge is kept from me.
7. My graph is always either accepted or refused. Asking never panics or hangs.
8. My completed graph is chordal, and is exactly my graph plus the fill that I'm shown.
9. No fill edge is wasted: without any one of them, the graph isn't chordal.
10. If I give an order, I never get an edge that my order wouldn't have added.

## Other rules
- A hole isn't always the graph's shortest, and may start at any of its nodes.
- A graph with no nodes is chordal. It has no maximal cliques, and needs no colors.
- Cliques, independent sets, neighbors and safe partners list their nodes in rising order. Safe edges
  and fill are in rising order too, each edge once, with its lower node first.
- A node whose weight is zero or less is never in a heaviest independent set. The set's total weight
  is an `i128`, so it can't overflow.
- An edge from a node to itself is never safe. `has_edge` is false for a number that isn't a node.
- Where several answers are equally good, the same graph always gets the same one, in whatever order
  its edges were given.
- Every graph has a completion. A chordal graph gets no fill, and no fill joins two separate pieces.
- A completion's structure is the one that recognizing the completed graph gives. Eliminating the
  original graph in that structure's order adds exactly the fill.
- An order must have each node exactly once, even for a chordal graph. A wrong length is reported
  first, with both counts. Otherwise the failure holds the first entry that isn't a node or that
  repeats an earlier one (the entry itself, and not its position), and says which.
- With no order, the fill is about as small as always eliminating a node with the fewest remaining
  neighbors leaves: at most 10,000 edges for a 30 by 30 grid, and 1,500,000 for 200 by 200.
- Completing a mesh of tens of thousands of nodes, a long ring or a sparse graph with a hub takes
  seconds at most, except in the poor orders above. A chordal graph takes about as long as
  recognizing it.
