// Holds a set of paths as a graph, so that one pass over it counts the paths that a stretch shares
// with each later one.
//
// A node stands for the routes to a stretch that the set continues in just the same ways. So a set
// that a few rules describe has few nodes for each stretch, however many paths it has.

import bitset { BitSet }

import ./features { Link, Outline, StretchId }

// The first node is the entry, which comes before the beginnings. Each stretch has a layer.
pub type Diagram { outline: read Outline, nodes: List<Node>, layers: List<Layer> }

// The set has a path for each route to the node with each way on from it.
data Node { routes_to: u32, ways_on: u32 }

// A stretch's nodes are those from `first` up to `end`, and its arcs are those that lead to them.
data Layer { first: Size, end: Size, arcs: List<Arc> }
data Arc { from: u32, to: u32 }

// One route from a node to a stretch. The paths that take it are numbered from `first` up to `end`.
data Arrival { from: u32, first: Size, end: Size }

pub fn Diagram.of(outline: Outline, paths: BitSet) -> Diagram {
  from outline

  var nodes: List<Node> = [Node { routes_to: 1, ways_on: 0 }]
  var waiting = List.filled(outline.links.size, List<Arrival>())
  follow(outline.beginnings, paths, from: 0, first: 0, edit waiting)

  var layers = List<Layer>()
  for stretch, links in outline.links {
    (first, arrivals) = (nodes.size, replace(edit waiting[stretch], []))
    var node_for = Map<List<u64>, u32>(), arcs = List<Arc>()
    for arrival in arrivals {
      // A route that's alone has nothing to be compared with, and may have millions of ways on.
      ways_on: List<u64> = if arrivals.size == 1 {
        []
      } else {
        bits_between(paths.key(), arrival.first, arrival.end)
      }

      node = node_for.get_or_insert(ways_on, u32(nodes.size))
      if node == nodes.size {
        nodes.push(Node { routes_to: 0, ways_on: if links.is_empty() { 1 } else { 0 } })
        follow(links, paths, from: node, arrival.first, edit waiting)
      }

      nodes[node].routes_to += nodes[arrival.from].routes_to
      arcs.push(Arc { from: arrival.from, to: node })
    }

    layers.push(Layer { first, end: nodes.size, arcs })
  }

  // Only the endings have their one way on so far.
  for _, layer in reverse layers {
    for arc in layer.arcs { nodes[arc.from].ways_on += nodes[arc.to].ways_on }
  }

  Diagram { outline, nodes, layers }
}

// Goes on from a route whose paths are numbered from `first`, by each link that the set takes.
fn follow(links: [Link], paths: BitSet, from: u32, first: Size, edit waiting: [List<Arrival>]) {
  for link in links {
    (start, end) = (first + link.first, first + link.end)
    if paths.first_from(start) is some(number) and number < end {
      waiting[link.to].push(Arrival { from, first: start, end })
    }
  }
}

// The bits from `first` up to `end`, moved down to begin at 0. A set keeps no words past its last.
fn bits_between(words: [u64], first: Size, end: Size) -> List<u64> {
  (skipped, shift, size) = (first / 64, first % 64, end - first)
  var bits = List.filled_by(size.ceil_div(64), at => {
    (low, high) = (words.get(skipped + at) else 0, words.get(skipped + at + 1) else 0)
    if shift == 0 { low } else { (low >> shift) | (high <<% (64 - shift)) }
  })

  if size % 64 != 0 { bits[bits.size - 1] &= (u64(1) << (size % 64)) - 1 }
  bits
}

// How many of the set's paths have some stretch, and then this later one.
pub data Overlap { later: StretchId, count: Int }

// Returns an overlap for each later stretch that has any of this one's paths, in order.
pub fn Diagram.overlaps_of(self, first: StretchId) -> List<Overlap> {
  // How many of the routes to each node come through the first stretch.
  var routes = List.filled(@nodes.size, u32(0))
  for node in @layers[first].first..@layers[first].end { routes[node] = @nodes[node].routes_to }

  var overlaps = List<Overlap>(), waiting = BitSet.new(), next = first
  for link in @outline.links[first] { waiting.add(link.to) }
  while waiting.first_from(next) is some(stretch) {
    next = stretch + 1
    layer = @layers[stretch]
    var count = 0
    for arc in layer.arcs {
      routes[arc.to] += routes[arc.from]
      count += Int(routes[arc.from]) * @nodes[arc.to].ways_on
    }

    if count == 0 { continue }
    overlaps.push(Overlap { later: stretch, count })
    for link in @outline.links[stretch] { waiting.add(link.to) }
  }

  overlaps
}

// The stretches that come after a given one, on some path of the set.
pub type Followers { words: [u64], bit: Size }

pub fn Followers.has(self, stretch: StretchId) -> Bool { (@words[stretch] >> @bit) & 1 != 0 }

// One pass over the graph finds the followers of this many stretches, with a bit for each.
const firsts_in_a_pass = 64

// Visits each of these stretches in turn, with its followers.
pub fn Diagram.each_with_followers(self, firsts: [StretchId], visit: fn(StretchId, Followers)) {
  for some_firsts in firsts.chunks(firsts_in_a_pass) {
    words = @firsts_before(some_firsts)
    for bit, first in some_firsts { visit(first, Followers { words, bit }) }
  }
}

// A word for each stretch, whose bit n is set if some path of the set has `firsts[n]` and then that
// stretch.
fn Diagram.firsts_before(self, firsts: [StretchId]) -> List<u64> {
  require firsts.size <= firsts_in_a_pass

  // Which of the firsts are on a route to each node, or are its own stretch.
  var passed = List.filled(@nodes.size, u64(0))
  for bit, first in firsts {
    for node in @layers[first].first..@layers[first].end { passed[node] |= u64(1) << bit }
  }

  @layers.map(layer => {
    var earlier: u64 = 0
    for arc in layer.arcs {
      passed[arc.to] |= passed[arc.from]
      earlier |= passed[arc.from]
    }

    earlier
  })
}
