// Lays a tree out along a line, so that each subtree takes up one stretch, with its top node first.

// Each node's parent has a higher number than it has. The root, which has none, is `parents.size`.
// Only the nodes under `top` start within `sizes[top]` places from `starts[top]`.
pub type Subtrees {
  pub readonly parents: List<Int>,
  pub readonly starts: List<Int>,
  pub readonly sizes: List<Int>,
}
  claim @starts.size == @sizes.size == @parents.size + 1
  claim every node in 0..@parents.size {
    0 <= @starts[node] and 0 < @sizes[node] <= @starts.size - @starts[node]
  }
  claim every node in 0..@parents.size, top in 0..@parents.size {
    if @starts[top] <= @starts[node] < @starts[top] + @sizes[top] {
      lies_under(@parents, node, top)
    }
  }

pub fn Subtrees.new(take parents: List<Int>) -> Subtrees {
  proved require is_tree(parents)
  claim result.parents == parents
  claim never panics

  // A subtree's offset is how far it starts from its parent.
  root = parents.size
  var sizes = List.filled(root + 1, 1), offsets = List.filled(root, 0)
  for node, parent in parents {
    invariant are_packed(parents, sizes, offsets, node)
    invariant sizes[node..].sum() == root + 1

    offsets[node] = sizes[parent]
    sizes[parent] += sizes[node]
  }

  var starts = List.filled(root + 1, 0)
  for node in reverse 0..root {
    invariant every placed in node..=root { 0 <= starts[placed] <= root + 1 - sizes[placed] }
    invariant every placed in node..root {
      starts[placed] == starts[parents[placed]] + offsets[placed]
    }

    starts[node] = starts[parents[node]] + offsets[node]
  }

  prove every node in 0..root, top in 0..root {
    if starts[top] <= starts[node] < starts[top] + sizes[top] { lies_under(parents, node, top) }
  } by {
    overlap_is_nesting(parents, sizes, offsets, starts, min(node, top), max(node, top))
  }

  Subtrees { parents, starts, sizes }
}

pub spec fn lies_under(parents: [Int], node: Int, top: Int) -> Bool {
  decreases parents.size - node
  claim if result { node <= top }

  node == top
    or (0 <= node < parents.size
      and node < parents[node] <= parents.size
      and lies_under(parents, parents[node], top))
}

spec fn is_tree(parents: [Int]) -> Bool {
  every node, parent in parents { node < parent <= parents.size }
}

// Each of the first `count` subtrees fits inside its parent's, after those of its lower siblings.
spec fn are_packed(parents: [Int], sizes: [Int], offsets: [Int], count: Int) -> Bool {
  is_tree(parents)
    and 0 <= count <= parents.size == offsets.size
    and sizes.size == parents.size + 1
    and (every size in sizes { size > 0 })
    and (every node in 0..count { 0 < offsets[node] <= sizes[parents[node]] - sizes[node] })
    and every high in 0..count, low in 0..high {
      parents[low] != parents[high] or offsets[low] + sizes[low] <= offsets[high]
    }
}

proof fn overlap_is_nesting(
  parents: [Int],
  sizes: [Int],
  offsets: [Int],
  starts: [Int],
  low: Int,
  high: Int,
) {
  require are_packed(parents, sizes, offsets, parents.size), starts.size == sizes.size
  require every node, parent in parents { starts[node] == starts[parent] + offsets[node] }
  require 0 <= low <= high <= parents.size
  require starts[low] < starts[high] + sizes[high], starts[high] < starts[low] + sizes[low]
  decreases 2 * parents.size - low - high
  claim lies_under(parents, low, high) and (low == high or starts[high] < starts[low])

  if low < high {
    if parents[low] <= high {
      overlap_is_nesting(parents, sizes, offsets, starts, parents[low], high)
    } else {
      // Neither can be: the lower node's parent would be the other's too, or an ancestor of it.
      overlap_is_nesting(parents, sizes, offsets, starts, high, parents[low])
      overlap_is_nesting(parents, sizes, offsets, starts, low, parents[high])
    }
  }
}
