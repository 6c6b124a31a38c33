// Why the search's order is lexicographic.
//
// Two waiting nodes share a group just when they're tied. A visit splits each group into the
// visited node's neighbors and the rest, in that order, and leaves the groups in the order that
// they had.

part of lex_bfs

spec fn Search.is_waiting(self, node: Int, visited: Int) -> Bool {
  0 <= node < @order.ranks.size and @order.ranks[node] >= visited
}

// The groups divide up the ranks of the waiting nodes, and each of those knows its group.
spec fn Search.is_grouped(self, visited: Int) -> Bool {
  size = @order.nodes.size
  visited >= 0
    and @group_of.size == size
    and (every id in @group_of { 0 <= id < @groups.all.size })
    and (every group in @groups.all {
      0 <= group.start <= group.end <= size and group.split_by < visited
    })
    and (every node in 0..size, id in 0..@groups.all.size {
      (@groups.all[id].start <= @order.ranks[node] < @groups.all[id].end)
        == (@order.ranks[node] >= visited and @group_of[node] == id)
    })
    and @groups.lists_only_empty_groups()
}

spec fn Groups.lists_only_empty_groups(self) -> Bool {
  (every id in @empty { 0 <= id < @all.size and @all[id].start == @all[id].end })
    and every j in 0..@empty.size, i in 0..j { @empty[i] != @empty[j] }
}

spec fn Search.shares_group(self, a: Int, b: Int) -> Bool {
  0 <= a < @group_of.size and 0 <= b < @group_of.size and @group_of[a] == @group_of[b]
}

spec fn Search.groups_are_ties(self, graph: Graph, visited: Int) -> Bool {
  every a in 0..@order.ranks.size, b in 0..@order.ranks.size {
    if @is_waiting(a, visited) and @is_waiting(b, visited) {
      @shares_group(a, b) == ties(graph, @order, a, b, visited)
    }
  }
}

// What a visit has done to the search that it began with, once it has promoted the `moved` nodes.
spec fn Search.refines(self, before: Search, visit: Int, moved: [Int]) -> Bool {
  size = @order.nodes.size
  size == before.order.nodes.size
    and (every node in 0..size {
      @order.ranks[node] == before.order.ranks[node]
        or (@is_waiting(node, visit + 1) and before.is_waiting(node, visit + 1))
    })
    and every a in 0..size, b in 0..size {
      if @is_waiting(a, visit + 1) and @is_waiting(b, visit + 1) {
        is_ahead = @order.ranks[a] < @order.ranks[b]
        if not before.shares_group(a, b) {
          not @shares_group(a, b) and is_ahead == (before.order.ranks[a] < before.order.ranks[b])
        } else if moved.has(a) == moved.has(b) {
          @shares_group(a, b)
        } else {
          not @shares_group(a, b) and is_ahead == moved.has(a)
        }
      }
    }
}

// If this visit has split the group, the part that it took is just ahead, and isn't empty.
spec fn Search.can_split(self, id: Int, visit: Int) -> Bool {
  if not 0 <= id < @groups.all.size { return false }
  group = @groups.all[id]
  group.split_by != visit
    or (0 <= group.split_into < @groups.all.size
      and @groups.all[group.split_into].start < @groups.all[group.split_into].end == group.start)
}

// Whether this visit has split `left`'s group, and `taken` is in the part that it took.
spec fn Search.has_taken(self, taken: Int, left: Int, visit: Int) -> Bool {
  0 <= taken < @group_of.size
    and 0 <= left < @group_of.size
    and 0 <= @group_of[left] < @groups.all.size
    and @groups.all[@group_of[left]].split_by == visit
    and @groups.all[@group_of[left]].split_into == @group_of[taken]
}

// The group of a node that hasn't moved leads to those that have moved out of it.
spec fn Search.tracks_splits(self, before: Search, visit: Int, moved: [Int]) -> Bool {
  size = @group_of.size
  (every left in 0..size {
    if @is_waiting(left, visit + 1) and not moved.has(left) { @can_split(@group_of[left], visit) }
  })
    and every left in 0..size, taken in 0..size {
      if @is_waiting(left, visit + 1) and @is_waiting(taken, visit + 1) and not moved.has(left) {
        @has_taken(taken, left, visit) == (moved.has(taken) and before.shares_group(taken, left))
      }
    }
}

// What promoting one node does to the last state.
spec fn Search.promotes(self, last: Search, node: Int, visit: Int) -> Bool {
  size = @order.nodes.size
  if not (0 <= node < size
      and size == last.order.nodes.size == @group_of.size == last.group_of.size) {
    return false
  }

  (from, to) = (last.group_of[node], @group_of[node])
  if not (0 <= from < last.groups.all.size <= @groups.all.size and 0 <= to < @groups.all.size) {
    return false
  }

  was = last.groups.all[from]
  from != to
    and (every other in 0..size { other == node or @group_of[other] == last.group_of[other] })
    and @order.ranks[node] == was.start
    and (every other in 0..size {
      other == node
        or @order.ranks[other]
          == if last.order.ranks[other] == was.start {
            last.order.ranks[node]
          } else {
            last.order.ranks[other]
          }
    })
    and @groups.all[from].start == was.start + 1 == @groups.all[to].end
    and @groups.all[from].split_by == visit
    and @groups.all[from].split_into == to
    and (if was.split_by == visit {
      to == was.split_into
    } else {
      to >= last.groups.all.size or last.groups.all[to].start == last.groups.all[to].end
    })
    and every id in 0..last.groups.all.size {
      id == from or id == to or @groups.all[id] == last.groups.all[id]
    }
}

proof fn promotion_refines(
  before: Search,
  last: Search,
  next: Search,
  visit: Int,
  neighbors: [Int],
  done: Int,
) {
  require 0 <= done < neighbors.size

  spec moved = neighbors[..done]
  spec node = neighbors[done]

  require before.is_grouped(visit), last.is_grouped(visit + 1), next.is_grouped(visit + 1)
  require last.refines(before, visit, moved), last.tracks_splits(before, visit, moved)
  require last.is_waiting(node, visit + 1), not moved.has(node), next.promotes(last, node, visit)

  claim next.refines(before, visit, neighbors[..done + 1])
  claim next.tracks_splits(before, visit, neighbors[..done + 1])
}

proof fn visit_keeps_ties(graph: Graph, before: Search, after: Search, visit: Int) {
  require 0 <= visit < before.order.nodes.size == graph.node_count()
  require before.groups_are_ties(graph, visit)
  require after.refines(before, visit, graph.neighbors(before.order.nodes[visit]))
  claim after.groups_are_ties(graph, visit + 1)
}

proof fn visit_keeps_order(graph: Graph, before: Search, after: Search, visit: Int) {
  require 0 <= visit < before.order.nodes.size == graph.node_count()
  require before.groups_are_ties(graph, visit), is_lexicographic(graph, before.order, visit)
  require after.refines(before, visit, graph.neighbors(before.order.nodes[visit]))
  claim is_lexicographic(graph, after.order, visit + 1)
}
