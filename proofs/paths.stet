// Lemmas about a program's paths.

part of paths

// Every block can be reached, so the paths from it are the ends of as many whole paths.
proof fn no_block_has_more_paths(
  code: [Instruction],
  blocks: [Block],
  entrances: [Entrance],
  graph: [List<Size?>],
  node: Size,
) {
  require flow_check.is_flow_of(code, blocks), are_entrances_of(blocks, entrances)
  require is_graph_of(blocks, entrances, graph), node <= blocks.size

  claim count_paths(graph, node) <= total_paths(graph)
  decreases blocks.size - node

  if node == blocks.size - 1 { numbering.edge_fits(graph, blocks.size, 0) }
  if node < blocks.size - 1
      and blocks.find_where(block => block.exits.has(:forward(node))) is some(source)
      and blocks[source].exits.find(:forward(node)) is some(choice) {
    prove flow_check.is_block_of(code, blocks, source)
    numbering.edge_fits(graph, source, choice)
    no_block_has_more_paths(code, blocks, entrances, graph, source)
  }
}
