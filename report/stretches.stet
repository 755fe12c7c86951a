// Groups an index's features into stretches, and finds how those lead to one another.

part of features

// Features that follow one another and are all on the same paths, as in a chain of jumps.
pub data Stretch { features: List<Feature> }

// A stretch's position in `Index.stretches`.
pub type StretchId = Size

pub fn Stretch.first(self) -> Feature { @features[0] }
fn Stretch.last(self) -> Feature { @features[@features.size - 1] }

// Every feature that some path has, in the order that any path has them.
pub fn Index.stretches(self) -> List<Stretch> {
  var stretches = List<Stretch>(), last: Feature? = none
  for feature, _ in @edges_with {
    if not (last is some(before) and @go_together(before, feature)) {
      stretches.push(Stretch { features: [] })
    }

    stretches[stretches.size - 1].features.push(feature)
    last = feature
  }

  stretches
}

// A path that has a turn has both its parts. So if a part is on no more paths, it's on the same.
fn Index.go_together(self, before: Feature, after: Feature) -> Bool {
  meet = match (before, after) {
    (:part(place), :turn(end, _)) | (:turn(_, end), :part(place)) => place == end
    else => false
  }

  meet and @count_with(before) == @count_with(after)
}

fn Index.count_with(self, feature: Feature) -> Int {
  @edges_with[feature].sum(edge => @starts[edge.node].value.size * (edge.end - edge.first))
}

// How all the paths divide among the beginnings, and how those that go on from each stretch divide
// among the later ones.
pub data Outline { beginnings: List<Link>, links: List<List<Link>> }

// Of the paths that go on from one place, in order of number, those from `first` up to `end` have
// this stretch next.
pub data Link { to: StretchId, first: Size, end: Size }

pub fn Outline.of(index: Index, stretches: [Stretch]) -> Outline {
  var begun_by = Map<Feature, StretchId>()
  for id, stretch in stretches { begun_by[stretch.first()] = id }

  Outline {
    beginnings: index.links_to_beginnings(begun_by),
    links: stretches.map(stretch => index.links_after(stretch.last(), begun_by)),
  }
}

fn Index.links_to_beginnings(self, begun_by: Map<Feature, StretchId>) -> List<Link> {
  Beginning.all.filter_map(beginning => {
    next = Feature.part(:beginning(beginning))
    edges = try @edges_with.get(next)
    Link { to: begun_by[next], first: edges[0].first, end: edges[edges.size - 1].end }
  })
}

fn Index.links_after(self, feature: Feature, begun_by: Map<Feature, StretchId>) -> List<Link> {
  if feature is :part(:ending(_)) { return [] }

  edges = @edges_with[feature]
  edges.map(edge => {
    next: Feature = if feature is :part(_) { :turn(edge.from, edge.to) } else { :part(edge.to) }
    Link { to: begun_by[next], first: edge.first - edges[0].first, end: edge.end - edges[0].first }
  })
}
