# Reviews

## 2027-01-09, at 8aa3a1e
I found no wrong answer and no panic. Both bugs are about time, and were measured on one core
with a caller made by `stet build`.

Both use a *torus of side s*, which is a grid that wraps around, as a solver's mesh does with
periodic boundaries. Node `r * s + c` is joined to `r * s + (c + 1) % s` and to
`((r + 1) % s) * s + c`. *Row by row* is `complete_in_order(graph, graph.nodes())`.

### Bug 1: one more edge makes a 9 s completion take 6 minutes
**Input:** the torus of side 200 (40,000 nodes), with the one further edge (0, 39700) in the graph.
Complete it row by row.

**Right answer:** a completion in seconds. NOTES.md promises that for a mesh of tens of thousands of
nodes, except in the poor orders that README.md lists. Row by row on a 2D mesh isn't among those, and
without that edge the same order gives as much fill (15,760,994 edges) in 9 s.

**What it did:** it took 362 s, for 15,741,199 fill edges. Smaller sides show it too. Side 100 with
(0, 9850) took 14 s, and side 150 with (0, 22275) took 97 s. Each of five such edges on a grid that
doesn't wrap made no difference.

### Bug 2: adding an edge to a completed mesh can take two minutes, though it frees little fill
**Input:** complete the torus row by row, and then call `with_edge`.

| Side | Old fill | Completing | Edge | Lost | `with_edge` |
|-:|-:|-:|-|-:|-:|
| 200 | 15,760,994 | 9 s | (0, 20100) | 198 | 16 s |
| 200 | 15,760,994 | 9 s | (0, 39700) | 40,588 | 53 s |
| 250 | 30,876,244 | 22 s | (0, 62125) | 63,238 | 121 s |
| 300 | 53,461,494 | 78 s | (0, 45150) | 298 | 129 s |

**Right answer:** the same, in seconds, as the ticket and NOTES.md say for a mesh of tens of thousands
of nodes. Their exceptions are the listed orders and an edge that frees millions of fill edges, and
neither applies. README.md says that the time goes by the size of the completed graph, and gives 7 s
for 23 million fill edges and 18 s for 56 million.

**What it did:** it took the times in the last column. A grid that wraps only from its last row to its
first is slow too (side 200, edge (0, 39599): 23 s). So is a plain grid of side 300, row by row, that
takes several edges at one node: (0, 45150), (0, 89999) and then (0, 89700) took 7 s, 22 s and 38 s,
and each lost under 600. With no order, the torus of side 300 took its edge in 1 s.

### For the owner to decide
These are gaps that README.md or NOTES.md names.
1. **Is a wide grid, row by row, one of the poor orders that may stay slow?** 10 rows of 2,000 took
   153 s, for 34 million fill edges. With no order it took 0.05 s. It fits README.md's "many large
   cliques that overlap", but isn't one of its examples, and is twice as slow as the worst of them.
2. **Should a caller be able to change `fill`?** Complete the square 0-1-2-3-0, pop the fill (1, 3)
   as a solver might in laying it out, and add 0-2. With no warning, the fill is empty but the
   structure has both diagonals, so it has an edge that's neither the caller's nor shown.
3. **Is it enough to keep nearly the most old fill?** I found a result that keeps more in 25 of
   96,000 additions on up to 36 nodes, and never by more than two edges. It looks harmless.

### What else I tried
- Those 96,000 additions, on random graphs, rings and grids, against a model in Python. Each was
  chordal and minimal, and had new fill only at the edge's ends, just when the edge was unsafe. Brute
  force on up to 11 nodes found no case where lost fill could all have stayed.
- Completing and adding edges on about 25 shapes of 27,000 to 64,000 nodes, most also renumbered and
  in order: ladders, strips, tubes, 3D meshes, rings, wheels and graphs with several hubs. With no
  order, completing took at most 12 s, and an edge 6 s.
- A 200 by 200 grid in nine orders that solvers use, such as Cuthill-McKee, nested dissection and
  red-black. Each took under 10 s, and an edge at most 3 s. On a cracked one, an edge that freed
  4 million fill edges took 9 s, which is the slow case in NOTES.md.
- Graphs of one and two nodes, and the largest and smallest Ints as ends and as weights.

## 2027-01-09, a second look, at 82d09dc
I looked where the review above didn't, and again found no wrong answer and no unexpected panic.
There are two more bugs about time, and I didn't measure the first two again. The caller took the
package by `stet add` and was made by `stet build`. Up to four ran at once, on four cores.

### Bug 3: a plain grid takes ten minutes if its nodes are ordered by degree
**Input:** the plain grid of side s, in which node `r * s + c` is joined to those beside, above and
below it. Complete it with the nodes that have the fewest neighbors first, which is a common, simple
order: `graph.nodes().sorted_by(node => graph.neighbors(node).size)`. That gives the corners, then the
rest of the border, and then the inside row by row. Then call `with_edge`.

| Side | Fill edges | Completing | Edge | Lost | `with_edge` |
|-:|-:|-:|-|-:|-:|
| 100 | 2,776,340 | 19 s | (50, 5033) | 94 | 4 s |
| 150 | 9,617,040 | 123 s | (75, 11300) | 144 | 24 s |
| 200 | 23,092,740 | 582 s | (100, 20066) | 194 | 76 s |

**Right answer:** both in seconds. NOTES.md promises that for a mesh of tens of thousands of nodes,
except in the poor orders that README.md lists. This may fit its "many large cliques that overlap",
but it lists no such order on a 2D mesh, and gives this grid 2 s even in a random one. For as much
fill, on a 3D grid, it gives 35 s to complete and 7 s for an edge.

**What it did:** it took the times in the table. Going from the border inward, a layer at a time, is
slow too (side 150: 59 s, for 8,601,469 fill edges). Row by row, side 150 took under 2 s.

### Bug 4: a ladder with a hub, of 10,001 nodes, takes three minutes in a banded solver's order
**Input:** a ladder of 5,000 rungs, with the edges `(2i, 2i + 1)`, `(2i, 2i + 2)` and
`(2i + 1, 2i + 3)` among the nodes 0 to 9,999. Node 10,000 is joined to each of the even ones, as a
circuit's ground might be. Search breadth first from node 0, taking neighbors in rising order, and
complete the graph in the reverse of that order, much as reverse Cuthill-McKee would.

**Right answer:** a completion in seconds, as NOTES.md promises for a sparse graph with a hub. The
fill is quadratic here, which README.md allows. But it says that the time is then quadratic too, and
gives 11 s for 25 million fill edges.

**What it did:** it took 194 s, for 24,975,010 fill edges. Half as many rungs took 21 s, so the time
grows about as the cube. With no order, or in the order of the nodes' numbers, it took 0.01 s.

### For the owner to decide
These are gaps that README.md names.

4. **Which orders may stay slow?** Bugs 1, 3 and 4 and question 1 all turn on this. If it's any order
   that makes many large overlapping cliques, then NOTES.md promises too much, and a caller can't
   tell beforehand whether theirs is one.
5. **May `safe_edges` take a minute on a few thousand nodes?** README.md says that large cliques make
   it slower, but its worst time is 9 s.
   - A clique of 200, and 5,000 more nodes that are each joined to all of it, like long-lived
     variables and temporaries, took 62 s. A star has the same 12,497,500 safe edges, and took 1.6 s.
   - A clique of 2,000, and 2,000 more nodes that each miss a different one of its members, took
     70 s to list 2,000 edges. Recognizing that graph took 0.25 s.

### What else I tried
- With no order, 18 meshes of the kinds that solvers have, of 20,000 to 64,000 nodes: wider stencils,
  triangles, tetrahedra, several unknowns at each point, and random points in 2D and 3D. The time
  kept in step with the fill. The worst took 31 s for 55 million fill edges, and 16 s for an edge.
- Three kinds of 120 by 120 grid in 15 orders, such as Hilbert, snake, zebra and coarse nodes first.
  Only those that start with the border took over 10 s.
- 300 random strips and tubes, most with hubs, each taking 12 edges, and 13 shapes such as fans and
  wheels with tails. With no order, none was slow. Some orders passed my limit of 12 s or 25 s. The
  few kinds that I followed up had quadratic fill, and a time that grew faster still, as in bug 4.
- 300 edges, one after another, on a 150 by 150 grid. None took over 0.5 s, and the last fill was no
  larger than completing afresh gave.
- Rules that are only tested, against a model in Python, on 3,000 graphs of up to 75 nodes with
  30,000 added edges. With no order, the fill was always within that of a plain least-degree
  elimination. New fill was all at one end, and came just when the edge was unsafe.
- The structure's answers on large completions, where `safe_edges` took under 0.5 s, and on dense
  interval, threshold and split graphs.
- README.md's three examples, the demo, each failure's message, the graph with no nodes, and a `fill`
  with reversed, repeated and unknown entries. All did as README.md and NOTES.md say.
