# Notes

## Open questions about the spec
- Is a list of safe edges safe all at once? We take each edge on its own: two safe edges may close
  a loop together, so a caller adds one and asks again.
- What is a weight? We take any `Int`, since sums of floats would make "heaviest" inexact.
- Must listing all safe edges be quick on every graph? We take it that it needn't, and README.md
  gives a shape that takes quadratic time. There the job is to find which of many sets contain
  another, and we know of no general method that's much faster. Comparing the sets' sizes first, or
  keeping them as bits, would help some such graphs, for more code and proof.

## Rules that must always hold
1. If my graph is refused, I'm shown a loop of at least four of its nodes with no edge across it.
2. If my graph is accepted, it has no such loop.
3. No edge joins two nodes of one color, and there are exactly as many colors as the largest clique
   has members.
4. The cliques that I'm given are all of the maximal cliques, each once, and nothing else.
5. No edge joins two nodes of my independent set, and no other such set is heavier.
6. Adding an edge that's called safe keeps my graph chordal, and no such edge is kept from me.
7. My graph is always either accepted or refused. Asking never panics or hangs.

## Other rules
- A hole isn't always the graph's shortest, and may start at any of its nodes.
- A graph with no nodes is chordal. It has no maximal cliques, and needs no colors.
- Cliques, independent sets, neighbors and safe partners list their nodes in rising order. Safe edges
  are in rising order too, each once, with its lower node first.
- A node whose weight is zero or less is never in a heaviest independent set. The set's total weight
  is an `i128`, so it can't overflow.
- An edge from a node to itself is never safe. `has_edge` is false for a number that isn't a node.
- Where several answers are equally good, the same graph always gets the same one, in whatever order
  its edges were given.
