#!/bin/sh
# Builds callers that tamper with a completion and then add an edge to it. Each has to be refused
# for that, or else get the answer that it would have got anyway.

mkdir -p tmp
folder=$(mktemp -d tmp/misuse.XXXXXX)
trap 'rm -r "$folder"' EXIT
status=0

# Completes a ring of $1 nodes in rising order, runs the line $2, adds the edge $3, and prints the
# fill, the cliques and the number of colors.
answer() {
  cat > "$folder/main.stet" <<END
import chordal { Completion, Graph, complete_in_order }

fn ring(length: Size) -> Completion {
  graph = Graph(length, List.filled_by(length, node => (node, (node + 1) % length)))
  complete_in_order(graph, graph.nodes())
}

fn main() {
  var completion = ring($1)
  $2
  after = completion.with_edge($3)
  Completion { fill, structure } = after
  colors = structure.best_coloring().color_count
  Console.print("answer: {fill} {structure.maximal_cliques().sorted()} {colors}")
}
END
  stet run "$folder/main.stet" 2>&1
}

# The arguments are those of `answer`, and then a pattern for what it may print.
expect() {
  output=$(answer "$1" "$2" "$3")
  if ! echo "$output" | grep -Eq "$4"; then
    printf 'after `%s`, the caller got:\n%s\n' "$2" "$output"
    status=1
  fi
}

refused='main.stet:10:[0-9]+: error: private-field: '  # That's the line of the change.
square='^answer: \[\] \[\[0, 1, 2\], \[0, 2, 3\]\] 3$'
pentagon='^answer: \[\(2, 4\)\] \[\[0, 1, 4\], \[1, 2, 4\], \[2, 3, 4\]\] 3$'

expect 4 'var mine = copy completion.fill; mine.clear()' '0, 2' "$square"
expect 4 'var mine = take completion.fill' '0, 2' "$refused"
expect 4 '_ = completion.fill.pop()' '0, 2' "$refused|$square"
expect 4 'completion.fill.clear()' '0, 2' "$refused|$square"
expect 5 'completion.fill.push((0, 1))' '4, 1' "$refused|$pentagon"
expect 5 'completion = Completion { fill: [], structure: completion.structure }' '4, 1' \
  "$refused|$pentagon"

# These are the other ways to write to a record or to make one, for each of its two fields.
for change in \
  'completion.fill = []' \
  'completion.fill[0] = (0, 1)' \
  'for edit edge in completion.fill { edge = (0, 1) }' \
  '_ = replace(edit completion.fill, [])' \
  'completion = Completion { ..completion, fill: [] }' \
  'completion.structure = ring(6).structure' \
  'completion.structure.graph = ring(6).structure.graph' \
  'completion = Completion { ..completion, structure: ring(6).structure }'
do
  expect 5 "$change" '4, 1' "$refused|$pentagon"
done

exit $status
