# Reviews

## 2027-01-09, at 8aa3a1e
I found no wrong answer and no panic. Both bugs are about time, and were measured on one core
with a caller made by `stet build`.

Both use a *torus of side s*, which is a grid that wraps around, as a solver's mesh does with
periodic boundaries. Node `r * s + c` is joined to `r * s + (c + 1) % s` and to
`((r + 1) % s) * s + c`. *Row by row* is `complete_in_order(graph, graph.nodes())`.

### Bug 1: one more edge makes a 9 s completion take 6 minutes
**Input:** the torus of side 200 (40,000 nodes), with the one further edge (0, 39700) in the graph.
Complete it row by row.

**Right answer:** a completion in seconds. NOTES.md promises that for a mesh of tens of thousands of
nodes, except in the poor orders that README.md lists. Row by row on a 2D mesh isn't among those, and
without that edge the same order gives as much fill (15,760,994 edges) in 9 s.

**What it did:** it took 362 s, for 15,741,199 fill edges. Smaller sides show it too. Side 100 with
(0, 9850) took 14 s, and side 150 with (0, 22275) took 97 s. Each of five such edges on a grid that
doesn't wrap made no difference.

### Bug 2: adding an edge to a completed mesh can take two minutes, though it frees little fill
**Input:** complete the torus row by row, and then call `with_edge`.

| Side | Old fill | Completing | Edge | Lost | `with_edge` |
|-:|-:|-:|-|-:|-:|
| 200 | 15,760,994 | 9 s | (0, 20100) | 198 | 16 s |
| 200 | 15,760,994 | 9 s | (0, 39700) | 40,588 | 53 s |
| 250 | 30,876,244 | 22 s | (0, 62125) | 63,238 | 121 s |
| 300 | 53,461,494 | 78 s | (0, 45150) | 298 | 129 s |

**Right answer:** the same, in seconds, as the ticket and NOTES.md say for a mesh of tens of thousands
of nodes. Their exceptions are the listed orders and an edge that frees millions of fill edges, and
neither applies. README.md says that the time goes by the size of the completed graph, and gives 7 s
for 23 million fill edges and 18 s for 56 million.

**What it did:** it took the times in the last column. A grid that wraps only from its last row to its
first is slow too (side 200, edge (0, 39599): 23 s). So is a plain grid of side 300, row by row, that
takes several edges at one node: (0, 45150), (0, 89999) and then (0, 89700) took 7 s, 22 s and 38 s,
and each lost under 600. With no order, the torus of side 300 took its edge in 1 s.

### For the owner to decide
These are gaps that README.md or NOTES.md names.
1. **Is a wide grid, row by row, one of the poor orders that may stay slow?** 10 rows of 2,000 took
   153 s, for 34 million fill edges. With no order it took 0.05 s. It fits README.md's "many large
   cliques that overlap", but isn't one of its examples, and is twice as slow as the worst of them.
2. **Should a caller be able to change `fill`?** Complete the square 0-1-2-3-0, pop the fill (1, 3)
   as a solver might in laying it out, and add 0-2. With no warning, the fill is empty but the
   structure has both diagonals, so it has an edge that's neither the caller's nor shown.
3. **Is it enough to keep nearly the most old fill?** I found a result that keeps more in 25 of
   96,000 additions on up to 36 nodes, and never by more than two edges. It looks harmless.

### What else I tried
- Those 96,000 additions, on random graphs, rings and grids, against a model in Python. Each was
  chordal and minimal, and had new fill only at the edge's ends, just when the edge was unsafe. Brute
  force on up to 11 nodes found no case where lost fill could all have stayed.
- Completing and adding edges on about 25 shapes of 27,000 to 64,000 nodes, most also renumbered and
  in order: ladders, strips, tubes, 3D meshes, rings, wheels and graphs with several hubs. With no
  order, completing took at most 12 s, and an edge 6 s.
- A 200 by 200 grid in nine orders that solvers use, such as Cuthill-McKee, nested dissection and
  red-black. Each took under 10 s, and an edge at most 3 s. On a cracked one, an edge that freed
  4 million fill edges took 9 s, which is the slow case in NOTES.md.
- Graphs of one and two nodes, and the largest and smallest Ints as ends and as weights.
