// Ball and Larus's numbering of the paths through an acyclic graph. Each edge gets a value, so that
// the sums along the paths are 0, 1, 2 and so on, each once.
//
// Paths begin at the last node. Here a path is a list of choices: at each node in turn, the index
// of the edge that it takes. That every path has a number of its own is proved in paths.stet, of a
// program's paths, from the claims here.

part proofs/numbering

// Each path needs a counter of 8 bytes, so the highest limit allows 8 GiB of them.
pub type PathLimit = Int where 1 <= it <= 1 << 30

pub data TooManyPaths { path_limit: Int }

TooManyPaths is Shown {
  fn text(self) -> Text {
    "the program has more paths than the path_limit of {@path_limit}"
  }
}

// An edge leads to an earlier node, or to none if it ends the path. Its value is the number of
// paths that leave its node by the edges before it.
data Edge { target: Size?, value: Int }
data Node { edges: List<Edge>, path_count: Int }

// Proofs can still see the graph that it was made of.
pub type Numbering { nodes: List<Node>, pub readonly graph: ProofOnly<List<List<Size?>>> }
  claim @nodes.size > 0 and is_numbered(@nodes)
  claim @nodes.size == @graph.size and every at, node in @nodes { is_node_of(@graph, at, node) }

// `targets` has the targets of each node's edges. It fails if too many paths begin at any one node,
// which is long before a count could overflow.
pub fn Numbering.of(targets: [List<Size?>], path_limit: PathLimit) -> Numbering fails TooManyPaths {
  require is_acyclic(targets)

  claim fails == any node in 0..targets.size { count_paths(targets, node) > path_limit }
  claim if succeeds {
    result.graph == targets and result.path_count() <= path_limit
  }

  var nodes = List<Node>()
  for at, node_targets in targets {
    invariant nodes.size == at and is_numbered(nodes)
    invariant every earlier, node in nodes {
      is_node_of(targets, earlier, node) and node.path_count <= path_limit
    }

    prove every choice in 0..node_targets.size + 1 {
      node_targets[..choice].sum(target => paths_from(nodes, target))
        == paths_before(targets, at, choice)
    }

    node = number_edges(nodes, node_targets, path_limit)
    nodes.push(node)
  }

  Numbering { nodes, graph: proof_only(targets) }
}

// Whether there are nodes, each has an edge, and every edge leads to an earlier node or to none.
fn is_acyclic(targets: [List<Size?>]) -> Bool {
  targets.size > 0 and every node, node_targets in targets {
    node_targets.size > 0
      and node_targets.all(target => if target is some(next) { next < node } else { true })
  }
}

fn number_edges(earlier: [Node], targets: [Size?], path_limit: PathLimit) -> Node
    fails TooManyPaths {
  proved require is_numbered(earlier) and targets.size > 0
  proved require every target in targets {
    if target is some(node) { node < earlier.size }
  }

  spec total = targets.sum(target => paths_from(earlier, target))

  claim fails == (total > path_limit)
  claim if succeeds { leads_to(result, targets) and result.path_count == total }
  claim if succeeds {
    every choice, edge in result.edges {
      edge.value == targets[..choice].sum(target => paths_from(earlier, target))
    }
  }

  claim if succeeds { shares_out(earlier, result.edges, result.path_count) }

  var edges = List<Edge>(), path_count = 0
  for target in targets {
    edges.push(Edge { target, value: path_count })
    path_count += if target is some(node) { earlier[node].path_count } else { 1 }
    if path_count > path_limit { fail TooManyPaths { path_limit } }
  }

  Node { edges, path_count }
}

pub fn Numbering.path_count(self) -> Int {
  claim result == count_paths(@graph, @graph.size - 1)

  @nodes[@nodes.size - 1].path_count
}

pub fn Numbering.path_count_from(self, node: Size) -> Int {
  claim result == count_paths(@graph, node)

  @nodes[node].path_count
}

// The value of one of a node's edges.
pub fn Numbering.value(self, node: Size, choice: Size) -> Int {
  claim result == paths_before(@graph, node, choice)

  @nodes[node].edges[choice].value
}

// Adds up the values along a path. Returns none if the choices aren't a whole path.
pub fn Numbering.encode(self, choices: [Size]) -> Int? {
  claim never panics
  claim (result is not none) == @has_path(choices)
  claim if result is some(number) { number == sum_from(@nodes, @nodes.size - 1, choices) }

  spec root: Size? = @nodes.size - 1
  var node: Size? = @nodes.size - 1, number = 0
  for at, choice in choices {
    invariant 0 <= number and number + paths_from(@nodes, node) <= @path_count()
    invariant is_path_from(@nodes, root, choices) == is_path_from(@nodes, node, choices[at..])
    invariant sum_from(@nodes, root, choices) == number + sum_from(@nodes, node, choices[at..])

    edge = try @nodes[try node].edges.get(choice)
    number += edge.value
    node = edge.target
  }

  if node is none { number } else { none }
}

// Returns the path that has this number.
pub fn Numbering.decode(self, number: Int) -> List<Size> {
  require 0 <= number < @path_count()

  claim never panics
  claim terminates
  claim result == decoded_from(@nodes, @nodes.size - 1, number)

  var next: Size? = @nodes.size - 1, rest = number, choices = List<Size>()
  while next is some(node) {
    invariant 0 <= rest < paths_from(@nodes, next)
    invariant choices + decoded_from(@nodes, next, rest)
      == decoded_from(@nodes, @nodes.size - 1, number)
    decreases rank(next)

    edges = @nodes[node].edges
    choice = edges.partition_point(edge => edge.value <= rest) - 1
    choices.push(choice)
    rest -= edges[choice].value
    next = edges[choice].target
  }

  choices
}

// The claims above are written in terms of these definitions.

// How many paths go on from a node. This and `paths_before` depend only on the graph.
pub spec fn count_paths(graph: [List<Size?>], node: Int) -> Int {
  if 0 <= node < graph.size { paths_before(graph, node, graph[node].size) } else { 0 }
}

// How many paths leave a node by its edges before this one.
pub spec fn paths_before(graph: [List<Size?>], node: Int, choice: Int) -> Int {
  claim result >= 0
  decreases (max(node, 0), max(choice, 0))

  if not (0 <= node < graph.size and 0 < choice <= graph[node].size) { return 0 }
  earlier = paths_before(graph, node, choice - 1)
  next = graph[node][choice - 1] else return earlier + 1
  if next < node { earlier + paths_before(graph, next, graph[next].size) } else { earlier }
}

// Whether the node has the edges that the graph has there, and the right numbers for them.
spec fn is_node_of(graph: [List<Size?>], at: Int, node: Node) -> Bool {
  0 <= at < graph.size
    and leads_to(node, graph[at])
    and node.path_count == count_paths(graph, at)
    and every choice, edge in node.edges { edge.value == paths_before(graph, at, choice) }
}

// The edge by which the path with this number, among those from the node, leaves it.
pub spec fn Numbering.choice_at(self, node: Int, number: Int) -> Int {
  if 0 <= node < @nodes.size { choice_for(@nodes[node].edges, number) } else { -1 }
}

// The choices of the path that has this number among those from the node.
pub spec fn Numbering.choices_from(self, from: Size?, number: Int) -> [Size] {
  decoded_from(@nodes, from, number)
}

spec fn leads_to(node: Node, targets: [Size?]) -> Bool {
  node.edges.size == targets.size
    and every i in 0..targets.size { node.edges[i].target == targets[i] }
}

pub spec fn Numbering.has_path(self, choices: [Size]) -> Bool {
  is_path_from(@nodes, @nodes.size - 1, choices)
}

// Whether each choice is an edge, and the last one, and only that, ends the path.
spec fn is_path_from(nodes: [Node], from: Size?, choices: [Size]) -> Bool {
  node = from else return choices.size == 0
  if node >= nodes.size or choices.size == 0 or choices[0] >= nodes[node].edges.size {
    return false
  }

  is_path_from(nodes, nodes[node].edges[choices[0]].target, choices[1..])
}

spec fn sum_from(nodes: [Node], from: Size?, choices: [Size]) -> Int {
  node = from else return 0
  if node >= nodes.size or choices.size == 0 or choices[0] >= nodes[node].edges.size { return 0 }
  edge = nodes[node].edges[choices[0]]
  edge.value + sum_from(nodes, edge.target, choices[1..])
}

spec fn decoded_from(nodes: [Node], from: Size?, number: Int) -> [Size] {
  decreases rank(from)

  node = from else return []
  if node >= nodes.size { return [] }
  choice = choice_for(nodes[node].edges, number)
  if choice < 0 { return [] }
  edge = nodes[node].edges[choice]
  if rank(edge.target) >= rank(from) { return [] }
  [Size(choice)] + decoded_from(nodes, edge.target, number - edge.value)
}

// The last edge whose value isn't above the number, or -1 if there's none.
spec fn choice_for(edges: [Edge], number: Int) -> Int {
  claim -1 <= result < edges.size
  claim result < 0 or edges[result].value <= number
  claim every i in result + 1..edges.size { edges[i].value > number }

  last = edges.last() else return -1
  if last.value <= number { edges.size - 1 } else { choice_for(edges[..edges.size - 1], number) }
}

// This falls along every edge.
spec fn rank(node: Size?) -> Int {
  if node is some(index) { index + 1 } else { 0 }
}

spec fn paths_from(nodes: [Node], from: Size?) -> Int {
  node = from else return 1
  if node < nodes.size { nodes[node].path_count } else { 0 }
}

spec fn is_numbered(nodes: [Node]) -> Bool {
  every i, node in nodes {
    node.path_count > 0
      and (every edge in node.edges { rank(edge.target) <= i })
      and shares_out(nodes, node.edges, node.path_count)
  }
}

// Whether the edges divide the numbers below the total between them, in order, with each taking as
// many as its target has paths.
spec fn shares_out(nodes: [Node], edges: [Edge], total: Int) -> Bool {
  (if edges.size == 0 { total == 0 } else { edges[0].value == 0 }) and every i, edge in edges {
    end = edge.value + paths_from(nodes, edge.target)
    0 <= edge.value < end <= total
      and end == (if i + 1 < edges.size { edges[i + 1].value } else { total })
      and every later in i + 1..edges.size { end <= edges[later].value }
  }
}
