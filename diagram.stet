// Holds a set of paths as a graph, so that one pass over it counts the paths that a stretch shares
// with each later one.
//
// A node stands for the routes to a stretch that the set continues in just the same ways. So a set
// that a few rules describe has few nodes for each stretch, however many paths it has.

import bitset { BitSet }

import ./features { Feature, Index, Share }

// How the stretches lead to one another. Each is given by its position, and leads to later ones.
pub type Outline { beginnings: List<Link>, links: List<List<Link>> }

// Of the paths that go on from a stretch, those from `first` up to `end` go on to this one.
data Link { stretch: Size, first: Size, end: Size }

pub fn Outline.of(index: Index, stretches: [List<Feature>]) -> Outline {
  var begun_by = Map<Feature, Size>()
  for stretch, features in stretches { begun_by[features[0]] = stretch }

  Outline {
    beginnings: links_for(index.beginnings(), begun_by),
    links: stretches.map(features => {
      links_for(index.shares_after(features[features.size - 1]), begun_by)
    }),
  }
}

fn links_for(shares: [Share], begun_by: Map<Feature, Size>) -> List<Link> {
  shares.map(share => Link { stretch: begun_by[share.next], first: share.first, end: share.end })
}

// The first node is the entry, which comes before the beginnings. Each stretch has a layer.
pub type Diagram { outline: read Outline, nodes: List<Node>, layers: List<Layer> }

// The set has a path for each route to the node with each way on from it.
data Node { routes_to: u32, ways_on: u32 }

// A stretch's nodes are those from `first` up to `end`, and its arcs are those that lead to them.
data Layer { first: Size, end: Size, arcs: List<Arc> }
data Arc { from: u32, to: u32 }

// One route from a node to a stretch. The paths that take it are numbered from `first` up to `end`.
data Arrival { from: u32, first: Size, end: Size }

pub fn Diagram.of(outline: Outline, paths: BitSet) -> Diagram {
  from outline

  var nodes: List<Node> = [Node { routes_to: 1, ways_on: 0 }]
  var waiting = List.filled(outline.links.size, List<Arrival>())
  follow(outline.beginnings, paths, from: 0, first: 0, edit waiting)

  var layers = List<Layer>()
  for stretch, links in outline.links {
    (first, arrivals) = (nodes.size, replace(edit waiting[stretch], []))
    var node_for = Map<List<u64>, u32>(), arcs = List<Arc>()
    for arrival in arrivals {
      // A route that's alone has nothing to be compared with, and may have millions of ways on.
      ways_on: List<u64> = if arrivals.size == 1 {
        []
      } else {
        bits_between(paths.key(), arrival.first, arrival.end)
      }

      node = node_for.get_or_insert(ways_on, u32(nodes.size))
      if node == nodes.size {
        nodes.push(Node { routes_to: 0, ways_on: if links.is_empty() { 1 } else { 0 } })
        follow(links, paths, from: node, arrival.first, edit waiting)
      }

      nodes[node].routes_to += nodes[arrival.from].routes_to
      arcs.push(Arc { from: arrival.from, to: node })
    }

    layers.push(Layer { first, end: nodes.size, arcs })
  }

  // Only the endings have their one way on so far.
  for _, layer in reverse layers {
    for arc in layer.arcs { nodes[arc.from].ways_on += nodes[arc.to].ways_on }
  }

  Diagram { outline, nodes, layers }
}

// Goes on from a route whose paths are numbered from `first`, by each link that the set takes.
fn follow(links: [Link], paths: BitSet, from: u32, first: Size, edit waiting: [List<Arrival>]) {
  for link in links {
    (start, end) = (first + link.first, first + link.end)
    if paths.first_from(start) is some(number) and number < end {
      waiting[link.stretch].push(Arrival { from, first: start, end })
    }
  }
}

// The bits from `first` up to `end`, moved down to begin at 0. A set keeps no words past its last.
fn bits_between(words: [u64], first: Size, end: Size) -> List<u64> {
  (skipped, shift, size) = (first / 64, first % 64, end - first)
  var bits = List.filled_by(size.ceil_div(64), at => {
    (low, high) = (words.get(skipped + at) else 0, words.get(skipped + at + 1) else 0)
    if shift == 0 { low } else { (low >> shift) | (high <<% (64 - shift)) }
  })

  if size % 64 != 0 { bits[bits.size - 1] &= (u64(1) << (size % 64)) - 1 }
  bits
}

// How many of the set's paths have a stretch.
pub data Shared { stretch: Size, count: Int }

// Counts the set's paths that have this stretch and a later one, for each that has any, in order.
pub fn Diagram.shared_with(self, first: Size) -> List<Shared> {
  // How many of the routes to each node come through the first stretch.
  var routes = List.filled(@nodes.size, u32(0))
  for node in @layers[first].first..@layers[first].end { routes[node] = @nodes[node].routes_to }

  var shared = List<Shared>(), waiting = BitSet.new(), next = first
  for link in @outline.links[first] { waiting.add(link.stretch) }
  while waiting.first_from(next) is some(stretch) {
    next = stretch + 1
    layer = @layers[stretch]
    var count = 0
    for arc in layer.arcs {
      routes[arc.to] += routes[arc.from]
      count += Int(routes[arc.from]) * @nodes[arc.to].ways_on
    }

    if count == 0 { continue }
    shared.push(Shared { stretch, count })
    for link in @outline.links[stretch] { waiting.add(link.stretch) }
  }

  shared
}

// `firsts_before` can look for this many stretches at once.
pub const most_firsts = 64

// A word for each stretch, whose bit n is set if some path of the set has `firsts[n]` and then that
// stretch.
pub fn Diagram.firsts_before(self, firsts: [Size]) -> List<u64> {
  require firsts.size <= most_firsts

  // Which of the firsts are on a route to each node, or are its own stretch.
  var passed = List.filled(@nodes.size, u64(0))
  for bit, first in firsts {
    for node in @layers[first].first..@layers[first].end { passed[node] |= u64(1) << bit }
  }

  @layers.map(layer => {
    var earlier: u64 = 0
    for arc in layer.arcs {
      passed[arc.to] |= passed[arc.from]
      earlier |= passed[arc.from]
    }

    earlier
  })
}
