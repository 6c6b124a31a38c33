test "taking nodes out of a rising list leaves the rest" (these: List<u8>, those: List<u8>) {
  nodes = Set.of(these.map(node => Int(node % 16))).keys().sorted()
  unwanted = Set.of(those.map(node => Int(node % 16))).keys().sorted()
  expect without_nodes(nodes, unwanted) == nodes.filter(node => not unwanted.has(node))
}
