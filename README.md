# chordal
A Stet package that recognizes chordal graphs, in which every loop of four or more nodes has an edge
across it. Given a graph, it returns either a *hole*, which is a loop with no such edge, or a checked
structure. The structure gives exact answers to problems that are hard on other graphs: the maximal
cliques, a best coloring and a heaviest independent set. It also says which edges are safe to add.
A graph that isn't chordal can be [completed](#completing-a-graph), by adding few edges, and a
completion can then [take further edges](#adding-an-edge-to-a-completion).

Add it to a project with `stet add PATH/TO/THIS/FOLDER graphs/chordal`, and then:

```stet
import graphs/chordal { Graph, recognize }

fn main() {
  // The nodes are 0 to 4: a triangle, with a tail of two edges.
  graph = Graph(5, [(0, 1), (1, 2), (2, 0), (2, 3), (3, 4)])
  match recognize(graph) {
    :hole(nodes) => Console.print("no edge crosses the loop {nodes}")
    :chordal(structure) => {
      Console.print("{structure.maximal_cliques()}")  // [[0, 1, 2], [2, 3], [3, 4]]
      Console.print("{structure.best_coloring().colors}")  // [0, 1, 2, 0, 1]

      best = structure.heaviest_independent_set([1, 2, 9, 5, 1])
      Console.print("{best.nodes} weighs {best.weight}")  // [2, 4] weighs 10
      Console.print("{structure.safe_edges()}")  // [(0, 3), (1, 3), (2, 4)]
    }
  }
}
```

demo/main.stet is a longer example, which gives registers to a program's variables. Build it with
`stet build demo/main.stet -o tmp/demo`.

## Calls
| Call | What it returns |
|-|-|
| `Graph(node_count, edges)` | An undirected graph on the nodes `0..node_count`. A repeated edge counts once. It fails with `BadEdge` if an edge has an unknown end, or joins a node to itself. |
| `graph.with_edge(a, b)` | A copy with that edge added. It fails in the same ways. |
| `graph.node_count()`, `nodes()`, `neighbors(node)`, `has_edge(a, b)` | What's in the graph. |
| `recognize(graph)` | `:chordal(structure)`, or `:hole(nodes)` with the nodes in order around the loop. |
| `complete(graph)` | The `fill`, which is edges that make the graph chordal, and the `structure` of the graph with them. |
| `complete_in_order(graph, order)` | The same, with only edges that eliminating in that order would add. It fails with `BadOrder` unless the order has each node once. |
| `completion.with_edge(a, b)` | A completion of your graph with that edge, which carries the old fill over. It fails with `BadEdge`, as a graph does. |
| `structure.graph` | The graph that was recognized. |
| `structure.elimination_order()` | An order in which each node's later neighbors form a clique. |
| `structure.maximal_cliques()` | Each clique that no node could be added to. |
| `structure.largest_clique()` | A clique with as many members as any. |
| `structure.best_coloring()` | `colors`, with one for each node, and their `color_count`. |
| `structure.heaviest_independent_set(weights)` | Its `nodes` and their total `weight`. It fails with `WrongWeightCount` unless there's one Int for each node. |
| `structure.largest_independent_set()` | As many nodes as possible, of which no two are joined. |
| `structure.is_safe_edge(a, b)` | Whether the graph lacks this edge, and would still be chordal with it. |
| `structure.safe_partners(node)`, `safe_edges()` | The safe edges at one node, or all of them. |

**Edges are safe one at a time.** Two safe edges may close a hole together, so after you add one,
call `recognize` on the new graph and ask again.

`neighbors`, `is_safe_edge` and `safe_partners` panic if they're given a number that isn't a node, as
a list does with a bad index. `Graph` panics on a negative count, and takes memory for every node, so
check a count that comes from outside.

## Completing a graph
To *eliminate* a node, as a sparse solver does, is to join every two of its remaining neighbors and
then take it out. The edges that this adds are the *fill*, and they make any graph chordal.

```stet
import graphs/chordal { Graph, complete, complete_in_order }

fn main() {
  // A square, with a tail at node 0.
  graph = Graph(5, [(0, 1), (1, 2), (2, 3), (3, 0), (0, 4)])
  completion = complete(graph)
  Console.print("{completion.fill}")  // [(1, 3)]
  Console.print("{completion.structure.elimination_order()}")  // [2, 4, 3, 1, 0]

  // This order would also add (1, 4), (2, 4) and (3, 4), which are waste.
  Console.print("{complete_in_order(graph, [0, 1, 2, 3, 4]).fill}")  // [(1, 3)]
}
```

The fill is *minimal*: without any one of its edges, the graph isn't chordal. It isn't always the
smallest possible. Eliminating your graph in the structure's order, which may differ from one that
you gave, adds exactly that fill. With no order, the package always eliminates a node with the
fewest remaining neighbors, and then takes out the waste.

**The structure's answers are about the completed graph.** Its colorings and independent sets are
valid for your original graph, but may not be the best there. Its cliques may use fill edges.

A `BadOrder` is `:wrong_length(entry_count, node_count)` if the length is wrong. Otherwise it's
`:unknown_node(entry)` or `:repeated_node(node)`, for the first entry that's at fault.

## Adding an edge to a completion
Completing afresh can reshuffle much of the fill. `with_edge` carries it over, and returns a new
completion that can take further edges. The old one stays as it was.

```stet
import graphs/chordal { Graph, complete }

fn main() {
  // A square, with a tail of two edges at node 2.
  first = complete(Graph(6, [(0, 1), (1, 2), (2, 3), (3, 0), (2, 4), (4, 5)]))
  Console.print("{first.fill}")  // [(1, 3)]

  // This edge isn't safe, so there's new fill at one of its ends.
  second = first.with_edge(0, 5)
  Console.print("{second.fill}")  // [(1, 3), (1, 5), (2, 5), (3, 5)]

  // This one was fill, and is now your own.
  Console.print("{second.with_edge(5, 2).fill}")  // [(1, 3), (1, 5), (3, 5)]
}
```

| The edge | What happens |
|-|-|
| Was in your graph | Nothing changes. |
| Was fill | It leaves the fill, and the structure stays as it was. |
| Is safe in the old structure | There's no new fill. |
| Any other | There's some new fill, and each new fill edge touches an end of yours. |

**Some old fill may go, even for a safe edge,** since the fill stays minimal. If you add one
diagonal to a square, it no longer needs the other. All of the old fill stays whenever these rules
allow that. Otherwise the new fill goes at whichever end keeps more of the old, which isn't always
the most that could be kept. On a mesh little is lost, but an edge across a ring frees all the fill
that it crosses.

The result may differ from completing afresh, and an order that you gave earlier doesn't limit it.

A completion is read-only: code that changes one, moves a field out of one or builds one from parts
doesn't compile. To use up the fill, make your own list with `var mine = copy completion.fill`. A
pattern on a call's result moves its fields, so name the result first, and then write
`Completion { fill, structure } = completion`.

## Speed
Recognition, cliques, coloring and independent sets take time linear in the graph's size, apart from
sorting and binary searches. `is_safe_edge` takes a few binary searches for each member of one
clique, and `safe_partners` asks it about every node.

`safe_edges` usually takes time that goes by the graph's size and the number of edges that it lists,
with each edge costing more where cliques are large. A star, or a graph in many pieces, has a
quadratic number of them, which takes that much memory too.

**It can also take quadratic time when it lists few edges,** if many nodes are each joined to a
different part of one large clique, since it compares those nodes in pairs. Take a clique of 20
nodes, and m more that are each joined to a different 10 of those. There are only 10m safe edges,
but listing them took 0.5 s, 2 s and 9 s for m of 5,000, 10,000 and 20,000. On the largest,
`safe_partners` took 4 ms for one node.

**So `safe_edges` can take a minute on a few thousand nodes,** if hundreds or thousands of them are
each joined to most of a clique of hundreds or more. The worst measured time is 70 s, to list 2,000
edges for a clique of 2,000, with 2,000 more nodes that each miss a different one of its members. A
clique of 200, with 5,000 more nodes joined to all of it, took 62 s to list 12 million. If you only
need some nodes' edges, `safe_partners` took at most 0.2 s for one.

On a graph of a million nodes and ten million edges, numbered at random, one core took about 1 s to
build it, 2 s to recognize it, 0.2 s each for the cliques, the coloring and an independent set, and
2 s to list its million safe edges, in under 1 GB. test/large_graphs.stet times other shapes too.

### Completion
A chordal graph takes about as long as recognizing it, with or without an order. Others took these
times on one core, and memory was usually 70 to 100 bytes for each fill edge of a large mesh.

| Graph | Order | Fill edges | Time |
|-|-|-:|-:|
| 200 by 200 grid | none | 1,102,686 | 0.4 s |
| The same, numbered at random | none | 1,127,788 | 0.5 s |
| 200 by 200 grid | row by row | 7,860,898 | 0.9 s |
| 200 by 200 grid | random | 2,959,068 | 0.8 s |
| 200 by 200 grid | fewest neighbors first | 23,092,740 | 4 s |
| 200 by 200 torus, and one more edge | row by row | 15,741,199 | 2 s |
| 10 rows of 2,000 | row by row | 33,967,008 | 6 s |
| 1,000 by 1,000 grid | none | 56,103,006 | 30 s |
| 30 by 30 by 30 grid | none | 6,002,317 | 1.3 s |
| 30 by 30 by 30 grid | row by row | 23,059,408 | 2 s |
| Ring of 100,000 | none | 99,997 | 0.1 s |
| That ring and a hub | none, or the hub first | 99,997 | 0.1 s |
| Ladder of 5,000 rungs and a hub | breadth first, reversed | 24,975,010 | 4 s |

**An order that makes tens of millions of fill edges can take minutes.** Time goes by the fill, and
also by the waste, since taking out one edge can cost as much as its clique is large, or more. The
risk is in an order that leaves thousands of nodes joined to each other for long: one that starts
with a 3D mesh's surface, takes a 3D mesh at random, or takes hubs early. With no order, none of
these is slow.

| Graph | Order | Fill edges | Time |
|-|-|-:|-:|
| 30 by 30 by 30 grid | fewest neighbors first | 67,673,739 | **311 s, the worst measured** |
| 25 by 25 by 25 grid | fewest neighbors first | 25,413,159 | 19 s |
| 30 by 30 by 30 grid | random | 45,847,441 | 36 s |
| 25 by 25 by 25 grid | random | 16,569,562 | 8 s |
| 30,000 nodes with many hubs | breadth first | 50,496,349 | 116 s |
| 15,000 nodes with many hubs | newest first | 2,289,526 | 0.7 s |

The graphs with many hubs were grown by joining each new node to two popular ones. With no order,
the larger took 0.7 s.

**The fill itself can be quadratic,** and then so are time and memory. A random graph of 20,000 nodes
and 60,000 edges got 25 million fill edges in 4 s, with no order. If two hubs share 10,000 neighbors
and your order starts with a hub, the only fill within it has 50 million.

### Adding an edge
Each call builds a new structure, so it takes time that goes by the size of the completed graph.
Each of these edges joins two opposite corners, or the two ends of the path. On the torus, it's
(0, 39700).

| Graph | Completed | Old fill | Lost | New | Time |
|-|-|-:|-:|-:|-:|
| 200 by 200 grid | with no order | 1,102,686 | 0 | 1,321 | 0.4 s |
| That grid and a path of 1,000 | with no order | 1,102,686 | 0 | 997 | 0.4 s |
| 200 by 200 grid | row by row | 7,860,898 | 397 | 39,996 | 2 s |
| 200 by 200 torus | row by row | 15,760,994 | 40,588 | 39,895 | 4 s |
| 30 by 30 by 30 grid | with no order | 6,002,317 | 0 | 3,841 | 1 s |
| 30 by 30 by 30 grid | row by row | 23,059,408 | 1,882 | 26,995 | 3 s |
| 1,000 by 1,000 grid | with no order | 56,103,006 | 0 | 9,175 | 14 s |

**It can be slower if the edge frees millions of fill edges.** Take two 140 by 140 grids that meet
only at two nodes, and an order that goes through both row by row, in step. Joining those two nodes
freed half of the 11 million fill edges, and took 4 s. Completed with no order, it took 0.3 s.

## How far to trust it
The claims use the definitions in src/definitions/.

**Proved,** for every graph and all weights:
- Every call in the table of calls ends, and without a panic, given nodes that exist and a node count
  that isn't negative.
- A graph has exactly the edges that it was given. Only a bad edge is refused, and the `BadEdge`
  holds one of your edges that has the fault it names.
- `recognize` always gives the right verdict. A refusal shows a loop of at least four different nodes
  with no edge across it, and a graph that's accepted has no such loop.
- The search that `recognize` runs is a lexicographic breadth-first search.
- The same edges always give the same hole, structure or completion, whatever their order,
  directions and repeats, and even if one came later by `graph.with_edge`.

Proved of a structure:
- Its elimination order has every node, and each one's later neighbors form a clique.
- The maximal cliques are all there, each once, with nothing else. No clique has more members than
  `largest_clique()`.
- No edge joins two nodes of one color. The coloring uses exactly as many colors as the largest
  clique has members, and no coloring has fewer.
- No edge joins two nodes of an independent set, its weight is their total, and no other such set is
  heavier (or, for the largest, larger). A `WrongWeightCount` holds the two counts.
- A missing edge is called safe if and only if the graph is still chordal with it, whether you ask
  about one edge or list them.

Proved of a completion:
- Every graph has one. It's chordal, and is exactly your graph plus the fill. The fill has only edges
  that you lacked, in rising order, each once and with its lower node first.
- Without any one fill edge, the graph isn't chordal. A chordal graph gets no fill, and no fill joins
  two separate pieces.
- Eliminating your graph in the structure's order adds exactly the fill.
- `complete` and `complete_in_order` give the very structure that you'd get by adding the fill
  yourself and calling `recognize`.
- `complete_in_order` gives only fill that eliminating in your order would add. It refuses an order
  just when that doesn't have each node once, and the `BadOrder` holds the first fault.

Proved of adding an edge to a completion:
- However many edges you add, the result is a completion of your graph with them, so the first three
  rules of a completion hold. Only a bad edge is refused, and the `BadEdge` names a fault that it has.
- An edge that was yours, was fill or was safe brings no new fill. Every new fill edge touches an end
  of the added one.
- An edge that was yours changes nothing. One that was fill is taken off that list, and nothing else
  changes.
- It makes no difference which end you name first.

**Where the proofs stop.**
- They assume that memory doesn't run out, and that Stet's standard library keeps its own claims.
- They show that a call ends, but not how soon.
- They don't say which hole you're shown, which of several equally good answers you get, or how small
  a minimal fill is.
- They don't say how much of the old fill stays when you add an edge that was neither yours nor fill.
- After `completion.with_edge`, they don't say that the structure is the very one that `recognize`
  would give. Its answers are still proved right.

**Checked on every call:** `neighbors`, `is_safe_edge` and `safe_partners` check that they're given
nodes. `recognize` also checks a hole before it returns one, and a completed graph gets its structure
from `recognize`. Both of those checks are proved to pass.

**Only tested:**
- That the definitions mean what the textbooks do. The answers are compared with brute force on
  every graph of up to six nodes, and the numbers of graphs accepted with the published ones, up to
  seven nodes. Completions of those small graphs are checked against a plain elimination.
- That with no order a node with the fewest remaining neighbors goes next, and how much fill that
  leaves on grids.
- That an unsafe edge always brings some new fill, and that old fill is lost only where no result
  could keep it all, which is compared with brute force on graphs of eight nodes.
- That a caller's code which changes a completion, or builds one, is refused. The compiler does that,
  and test/misuse.sh tries the ways.
- That those three calls panic on a number that isn't a node.
- The messages of `BadEdge`, `BadOrder` and `WrongWeightCount`.
- The speeds above. test/speed.stet sets time limits on chordal graphs with hubs and large cliques.
  test/large_graphs.stet checks answers on graphs of up to a million nodes, some with a hole deep
  inside, and only prints their times. test/completion.stet gives each of its meshes, rings and
  hubs 10 s, to be completed or to take an edge. test/solver_orders.stet gives 30 s each to the
  torus, the square grid by fewest neighbors and the ladder. test/drawn_orders.stet draws meshes,
  orders and edges, and allows 40 times as long as recognizing the result. The slow shapes, the wide
  grid, the 30 by 30 by 30 grid and the grid of a million nodes were timed by hand.
