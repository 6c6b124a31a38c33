// Lays a tree out along a line, so that each subtree takes up one stretch, with its top node first.

// The nodes under `top`, and no others, start within `sizes[top]` places from `starts[top]`.
pub type Subtrees { pub readonly starts: List<Int>, pub readonly sizes: List<Int> }

// Each node's parent has a higher number than it has. The root, which has none, is `parents.size`.
pub fn Subtrees.new(parents: [Int]) -> Subtrees {
  // A subtree's offset is how far it starts from its parent.
  var sizes = List.filled(parents.size + 1, 1), offsets = List.filled(parents.size, 0)
  for node, parent in parents {
    offsets[node] = sizes[parent]
    sizes[parent] += sizes[node]
  }

  var starts = List.filled(parents.size + 1, 0)
  for node in reverse 0..parents.size { starts[node] = starts[parents[node]] + offsets[node] }
  Subtrees { starts, sizes }
}
