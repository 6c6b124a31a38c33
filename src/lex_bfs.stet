// Lexicographic breadth-first search, in time linear in the graph's size.
//
// The search always visits next a node whose visited neighbors came earliest, comparing those lists
// as a dictionary compares words. It never builds the lists. The waiting nodes are kept in groups
// that are tied so far, best group first, and each visit moves the visited node's neighbors into a
// new group just ahead of their old one.

import ./graphs { Graph }

// The nodes in some order. `ranks[node]` is where a node stands in `nodes`.
pub type Order { pub readonly nodes: List<Int>, pub readonly ranks: List<Int> }
  claim @ranks.size == @nodes.size
  claim every rank, node in @nodes { 0 <= node < @ranks.size and @ranks[node] == rank }
  claim every node, rank in @ranks { 0 <= rank < @nodes.size and @nodes[rank] == node }

// For claims, which can then ask about any number.
pub spec fn Order.rank(self, node: Int) -> Int {
  if 0 <= node < @ranks.size { @ranks[node] } else { -1 }
}

fn Order.new(node_count: Size) -> Order {
  claim result.nodes.size == node_count

  Order { nodes: List.filled_by(node_count, i => i), ranks: List.filled_by(node_count, i => i) }
}

// Gives a node a new rank, and gives its old one to the node that was there.
fn Order.move(edit self, node: Int, rank: Int) {
  claim @nodes.size == old @nodes.size

  displaced = @nodes[rank]
  @nodes.swap(rank, @ranks[node])
  @ranks.swap(node, displaced)
}

// The waiting nodes whose ranks are in `start..end`. If the visit of rank `split_by` has taken
// nodes from this group, they're in the group `split_into`.
type Group { start: Int, end: Int, split_by: Int = -1, split_into: Int = -1 }

// Empty groups are used again, or there could be one for every edge.
type Groups { all: List<Group>, empty: List<Int> = [] }

// Returns the group that takes the nodes which this visit moves out of the given one.
fn Groups.split(edit self, group: Int, visit: Int) -> Int {
  if @all[group].split_by == visit { return @all[group].split_into }

  ahead = Group { start: @all[group].start, end: @all[group].start }
  id = @empty.pop() else @all.size
  if id == @all.size { @all.push(ahead) } else { @all[id] = ahead }
  @all[group].split_by = visit
  @all[group].split_into = id
  id
}

fn Groups.drop_first_node(edit self, group: Int) {
  @all[group].start += 1
  if @all[group].start == @all[group].end { @empty.push(group) }
}

// Returns the nodes in the order that the search visits them, starting from node 0.
pub fn search(graph: Graph) -> Order {
  claim result.nodes.size == graph.node_count()

  node_count = graph.node_count()
  var order = Order(node_count), group_of = List.filled(node_count, 0)
  var groups = Groups { all: [Group { start: 0, end: node_count }] }
  for visit in 0..node_count {
    node = order.nodes[visit]
    groups.drop_first_node(group_of[node])
    for neighbor in graph.neighbors(node) {
      if order.ranks[neighbor] < visit { continue }

      // The two groups touch, so the first place of one can become the last place of the other.
      group = group_of[neighbor]
      ahead = groups.split(group, visit)
      order.move(neighbor, groups.all[group].start)
      groups.drop_first_node(group)
      groups.all[ahead].end += 1
      group_of[neighbor] = ahead
    }
  }

  order
}
