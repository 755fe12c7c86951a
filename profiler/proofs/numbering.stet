// Lemmas about the numbering.

part of numbering

proof fn decoded_is_path(nodes: [Node], from: Size?, number: Int) {
  require is_numbered(nodes) and 0 <= number < paths_from(nodes, from)

  claim is_path_from(nodes, from, decoded_from(nodes, from, number))
  claim sum_from(nodes, from, decoded_from(nodes, from, number)) == number
  decreases rank(from)

  if from is some(node) {
    edge = nodes[node].edges[choice_for(nodes[node].edges, number)]
    decoded_is_path(nodes, edge.target, number - edge.value)
  }
}

// The paths that take an edge are among those of its node.
pub proof fn edge_fits(graph: [List<Size?>], node: Size, choice: Size) {
  require node < graph.size, choice < graph[node].size
  require rank(graph[node][choice]) <= node

  claim paths_before(graph, node, choice) + share_of(graph, graph[node][choice])
    <= count_paths(graph, node)
}

// How many paths take an edge to this target.
pub spec fn share_of(graph: [List<Size?>], target: Size?) -> Int {
  if target is some(next) { count_paths(graph, next) } else { 1 }
}

// Each number from a node falls in the share of the edge that it's decoded to.
pub proof fn number_is_in_a_share(numbering: Numbering, node: Size, number: Int) {
  require node < numbering.graph.size, 0 <= number < count_paths(numbering.graph, node)

  spec graph = numbering.graph
  spec choice = numbering.choice_at(node, number)
  spec rest = number - paths_before(graph, node, choice)

  claim 0 <= choice < graph[node].size
    and 0 <= rest < share_of(graph, graph[node][choice])
    and numbering.choices_from(node, number)
      == [Size(choice)] + numbering.choices_from(graph[node][choice], rest)
}

// Each number in an edge's share is decoded to that edge.
pub proof fn share_decodes(numbering: Numbering, node: Size, choice: Size) {
  require node < numbering.graph.size, choice < numbering.graph[node].size

  spec first = paths_before(numbering.graph, node, choice)
  spec end = first + share_of(numbering.graph, numbering.graph[node][choice])

  claim 0 <= first < end <= count_paths(numbering.graph, node)
  claim end == paths_before(numbering.graph, node, choice + 1)
  claim every number in first..end { numbering.choice_at(node, number) == choice }
}

// The choices that a number is decoded to are a whole path, whose values add up to that number.
pub proof fn choices_have_their_number(numbering: Numbering, number: Int, choices: [Size]) {
  require 0 <= number < numbering.path_count(), choices.size <= Size.max_items()
  require choices == numbering.choices_from(Size(numbering.graph.size - 1), number)

  claim numbering.has_path(choices)
    and sum_from(numbering.nodes, numbering.nodes.size - 1, choices) == number

  decoded_is_path(numbering.nodes, numbering.nodes.size - 1, number)
}
