// Lexicographic breadth-first search, in time linear in the graph's size.
//
// The search always visits next a node whose visited neighbors came earliest, comparing those lists
// as a dictionary compares words. It never builds the lists. The waiting nodes are kept in groups
// that are tied so far, best group first, and each visit moves the visited node's neighbors into a
// new group just ahead of their old one.

part lemmas/lex_bfs

import ./graphs { Graph }
import ./orders { Order }

// Whether two nodes have the same neighbors among those that rank below `limit`.
pub spec fn ties(graph: Graph, order: Order, a: Int, b: Int, limit: Int) -> Bool {
  every node in 0..order.ranks.size {
    if order.ranks[node] < limit { graph.joins(node, a) == graph.joins(node, b) }
  }
}

// The first node to tell two later ones apart, by being joined to just one, is joined to the
// earlier of them. This says so only where that first node ranks below `visited`.
pub spec fn is_lexicographic(graph: Graph, order: Order, visited: Int) -> Bool {
  every node in 0..order.ranks.size, early in 0..order.ranks.size, late in 0..order.ranks.size {
    if order.ranks[node] < visited
        and order.ranks[node] < order.ranks[early] < order.ranks[late]
        and graph.joins(node, late)
        and ties(graph, order, early, late, order.ranks[node]) {
      graph.joins(node, early)
    }
  }
}

// The waiting nodes whose ranks are in `start..end`. If the visit of rank `split_by` has taken
// nodes from this group, they're in the group `split_into`.
type Group { start: Int, end: Int, split_by: Int = -1, split_into: Int = -1 }

// Empty groups are used again, or there could be one for every edge.
type Groups { all: List<Group>, empty: List<Int> = [] }

// Returns the group that takes the nodes which this visit moves out of the given one.
fn Groups.split(edit self, group: Int, visit: Int) -> Int {
  if @all[group].split_by == visit { return @all[group].split_into }

  ahead = Group { start: @all[group].start, end: @all[group].start }
  id = @empty.pop() else @all.size
  if id == @all.size { @all.push(ahead) } else { @all[id] = ahead }
  @all[group].split_by = visit
  @all[group].split_into = id
  id
}

fn Groups.drop_first_node(edit self, group: Int) {
  @all[group].start += 1
  if @all[group].start == @all[group].end { @empty.push(group) }
}

// A search that's under way. `group_of[node]` only means something while that node is waiting.
type Search { order: Order, group_of: List<Int>, groups: Groups }

// Returns the nodes in the order that the search visits them, starting from node 0.
pub fn search(graph: Graph) -> Order {
  claim result.nodes.size == graph.node_count()
  claim is_lexicographic(graph, result, graph.node_count())
  claim never panics
  claim terminates

  node_count = graph.node_count()
  var state = Search {
    order: Order(node_count),
    group_of: List.filled(node_count, 0),
    groups: Groups { all: [Group { start: 0, end: node_count }] },
  }

  for visit in 0..node_count {
    // Nodes share a group just when they're tied, and each broken tie went to the right node.
    invariant state.groups_are_ties(graph, visit) and is_lexicographic(graph, state.order, visit)

    spec before = state
    state.visit_next(graph, visit)
    proof visit_keeps_ties(graph, before, state, visit)
    proof visit_keeps_order(graph, before, state, visit)
  }

  take state.order
}

// Visits the best waiting node, and moves its waiting neighbors ahead of those that they tied with.
fn Search.visit_next(edit self, graph: Graph, visit: Int) {
  proved require 0 <= visit < @order.nodes.size == graph.node_count(), @is_grouped(visit)
  claim @is_grouped(visit + 1)
  claim @refines(old self, visit, graph.neighbors((old @order).nodes[visit]))
  claim never panics

  spec before = self
  node = @order.nodes[visit]

  // No waiting node ranks lower, so it's the first of its group.
  spec first = @groups.all[@group_of[node]].start
  prove @order.ranks[@order.nodes[first]] == first == visit
  @groups.drop_first_node(@group_of[node])

  neighbors = graph.neighbors(node)
  for done, neighbor in neighbors {
    invariant @refines(before, visit, neighbors[..done])
    invariant @tracks_splits(before, visit, neighbors[..done])

    if @order.ranks[neighbor] < visit { continue }
    spec last = self
    @promote(neighbor, visit)
    proof promotion_refines(before, last, self, visit, neighbors, done)
  }
}

// Moves a node into the group just ahead of its own. The two groups touch, so the first place of
// one can become the last place of the other.
fn Search.promote(edit self, node: Int, visit: Int) {
  proved require @is_grouped(visit + 1), @is_waiting(node, visit + 1)
  proved require @can_split(@group_of[node], visit)
  claim @is_grouped(visit + 1)
  claim @promotes(old self, node, visit)
  claim never panics

  group = @group_of[node]
  ahead = @groups.split(group, visit)
  @order.move(node, @groups.all[group].start)
  @groups.drop_first_node(group)
  @groups.all[ahead].end += 1
  @group_of[node] = ahead
}
