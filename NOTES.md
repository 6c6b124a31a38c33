# Notes

## Open questions about the spec
- Is a list of safe edges safe all at once? We take each edge on its own: two safe edges may close
  a loop together, so a caller adds one and asks again.
- What is a weight? We take any `Int`, since sums of floats would make "heaviest" inexact.

## Rules that must always hold
1. If my graph is refused, I'm shown a loop of at least four of its nodes with no edge across it.
2. If my graph is accepted, it has no such loop.
3. No edge joins two nodes of one color, and there are exactly as many colors as the largest clique
   has members.
4. The cliques that I'm given are all of the maximal cliques, each once, and nothing else.
5. No edge joins two nodes of my independent set, and no other such set is heavier.
6. Adding an edge that's called safe keeps my graph chordal, and no such edge is kept from me.
