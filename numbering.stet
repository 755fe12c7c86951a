// Ball and Larus's numbering of the paths through an acyclic graph. Each edge gets a value, so that
// the sums along the paths are 0, 1, 2 and so on, each once.
//
// Paths begin at the last node. Here a path is a list of choices: at each node in turn, the index
// of the edge that it takes.

// Each path needs a counter of 8 bytes, so the highest limit allows 8 GiB of them.
pub type PathLimit = Int where 1 <= it <= 1 << 30

pub data TooManyPaths { path_limit: Int }

TooManyPaths is Shown {
  fn text(self) -> Text {
    "the program has more paths than the path_limit of {@path_limit}"
  }
}

// An edge leads to an earlier node, or to none if it ends the path. Its value is the number of
// paths that leave its node by the edges before it.
data Edge { target: Size?, value: Int }
data Node { edges: List<Edge>, path_count: Int }

pub type Numbering { nodes: List<Node> }

// `targets` has the targets of each node's edges. It fails if too many paths begin at any one node,
// which is long before a count could overflow.
pub fn Numbering.of(targets: [List<Size?>], path_limit: PathLimit) -> Numbering fails TooManyPaths {
  require targets.size > 0

  var nodes = List<Node>()
  for node_targets in targets {
    var edges = List<Edge>(), path_count = 0
    for target in node_targets {
      edges.push(Edge { target, value: path_count })
      path_count += if target is some(node) { nodes[node].path_count } else { 1 }
      if path_count > path_limit { fail TooManyPaths { path_limit } }
    }

    nodes.push(Node { edges, path_count })
  }

  Numbering { nodes }
}

pub fn Numbering.path_count(self) -> Int { @nodes[@nodes.size - 1].path_count }

// The value of one of a node's edges.
pub fn Numbering.value(self, node: Size, choice: Size) -> Int { @nodes[node].edges[choice].value }

// Adds up the values along a path. Returns none if the choices aren't a whole path.
pub fn Numbering.encode(self, choices: [Size]) -> Int? {
  var node: Size? = @nodes.size - 1, number = 0
  for choice in choices {
    edge = try @nodes[try node].edges.get(choice)
    number += edge.value
    node = edge.target
  }

  if node is none { number } else { none }
}

// Returns the path that has this number.
pub fn Numbering.decode(self, number: Int) -> List<Size> {
  require 0 <= number < @path_count()

  var next: Size? = @nodes.size - 1, rest = number, choices = List<Size>()
  while next is some(node) {
    edges = @nodes[node].edges
    choice = edges.partition_point(edge => edge.value <= rest) - 1
    choices.push(choice)
    rest -= edges[choice].value
    next = edges[choice].target
  }

  choices
}
