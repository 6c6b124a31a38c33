# Notes

## Open questions about the spec
- Is `Completion { fill, structure } = complete(graph)` code that only reads? Stet takes a pattern on
  a call's result to move the fields out, which read-only fields refuse, so it now needs the result
  named first. We take it that this is fine, since the compiler points to the line. Any design that
  allows it also lets a caller swap the structure, which could then only be refused by a panic.

## Rules that must always hold
1. If my graph is refused, I'm shown a loop of at least four of its nodes with no edge across it.
2. If my graph is accepted, it has no such loop.
3. No edge joins two nodes of one color, and there are exactly as many colors as the largest clique
   has members.
4. The cliques that I'm given are all of the maximal cliques, each once, and nothing else.
5. No edge joins two nodes of my independent set, and no other such set is heavier.
6. Adding an edge that's called safe keeps my graph chordal, and no such edge is kept from me.
7. My graph is always either accepted or refused. Asking never panics or hangs.
8. My completed graph is chordal, and is exactly my graph plus the fill that I'm shown.
9. No fill edge is wasted: without any one of them, the graph isn't chordal.
10. If I complete my graph in an order, that call never gives me an edge that my order wouldn't have
    added. The order doesn't limit the fill once I add an edge.
11. If the edge that I add to a completion was mine already, was fill or was safe, I get no new fill
    edge.
12. Every new fill edge touches an end of the edge that I added.
13. Whatever I've done with the fill that I was shown, adding an edge gives a completion of my own
    graph with that edge.

## Other rules
- A hole isn't always the graph's shortest, and may start at any of its nodes.
- A graph with no nodes is chordal. It has no maximal cliques, and needs no colors.
- Cliques, independent sets, neighbors and safe partners list their nodes in rising order. Safe edges
  and fill are in rising order too, each edge once, with its lower node first.
- A node whose weight is zero or less is never in a heaviest independent set. The set's total weight
  is an `i128`, so it can't overflow.
- An edge from a node to itself is never safe. `has_edge` is false for a number that isn't a node.
- Where several answers are equally good, the same graph always gets the same one, in whatever order
  its edges were given.
- Every graph has a completion. A chordal graph gets no fill, and no fill joins two separate pieces.
- A completion's structure is the one that recognizing the completed graph gives. Eliminating the
  original graph in that structure's order adds exactly the fill.
- An order must have each node exactly once, even for a chordal graph. A wrong length is reported
  first, with both counts. Otherwise the failure holds the first entry that isn't a node or that
  repeats an earlier one (the entry itself, and not its position), and says which.
- Any minimal fill within what a caller's order adds will do.
- With no order, the fill is about as small as always eliminating a node with the fewest remaining
  neighbors leaves: at most 10,000 edges for a 30 by 30 grid, and 1,500,000 for 200 by 200.
- Completing a mesh of tens of thousands of nodes, a long ring or a sparse graph with a hub takes
  seconds, if the caller's order or the package's own adds under ten million edges. One that adds
  more may take minutes, but the torus, the square grid by fewest neighbors and the ladder in
  README.md take under 30 s each.
- Completing a chordal graph takes about as long as recognizing it.
- Listing the safe edges may take a minute or more where cliques are large.
- Adding an edge to a completion gives a completion of the caller's graph with that edge, so rules 8
  and 9 hold of it. The old one stays usable. A bad edge fails as it does for a graph.
- Adding an edge that the graph had changes nothing. One that was fill leaves the fill, and the
  structure stays as it was. Any other that isn't safe brings some new fill.
- When an edge is added, wasting no fill comes first. All of the old fill stays whenever the rules
  allow that. Otherwise the result needn't keep the very most.
- The same completion and edge always give the same result, whichever end is named first.
- Adding an edge to a completed mesh takes seconds if it has under ten million fill edges, and under
  30 s for the torus in README.md. An edge that frees millions of fill edges may take longer.
- An added edge's new fill is all at one end, which is the one that loses less old fill. If they
  tie, it's at the one that needs less new fill, and then at the lower.
