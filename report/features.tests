import random

import ../profiler/paths { Path }
import ../program { Builder }
import ../testing/helpers { programs_of_both_kinds, soap_and_rinse }

// A path's parts, with the turns between them.
fn features_along(path: Path) -> List<Feature> {
  var found: List<Feature> = [:part(:beginning(path.beginning))]
  var last = Place.beginning(path.beginning)
  for place in path.blocks.map(block => Place.block(block)) + [:ending(path.ending)] {
    found.extend([:turn(last, place), :part(place)])
    last = place
  }

  found
}

test "features cover the paths that have them all" {
  index = Index.of(Paths.of(soap_and_rinse().code, 100))
  (again, soap) = (Feature.part(:beginning(:after_back_edge)), Feature.part(:block(2)))
  expect index.covered_by([again, soap]).list() == [8, 9, 10, 11]
  expect index.covered_by([soap, :turn(:block(6), :ending(:back_edge(0)))]).list() == [1, 3, 9, 11]
  expect index.covered_by([soap, :turn(:block(0), :block(3))]).is_empty()
  expect index.covered_by([:turn(:block(2), :block(0))]).is_empty()
}

test "the index has each path under just the features that it has, in their order" (seed: u32) {
  var rng = random.new(seed)
  for program in programs_of_both_kinds(edit rng, [1, 2, 3, 5, 8, 13, 21]) {
    paths = Paths.of(program.code, 1 << 20)
    index = Index.of(paths)
    var found = List.filled(paths.count(), List<Feature>())
    for stretch in index.stretches() {
      numbers = index.paths_with(stretch.first()).list()
      expect not numbers.is_empty()
      expect stretch.features.all(feature => index.paths_with(feature).list() == numbers)
      for number in numbers { found[number].extend(stretch.features) }
    }

    for number, features in found { expect features == features_along(paths.decode(number)) }
  }
}

test "a chain of jumps is one stretch" {
  var code = Builder.new()
  for link in 0..50 {
    code.jump("link{link}")
    code.label("link{link}")
  }

  code.halt()
  expect Index.of(Paths.of(code.build().code, 1)).stretches().size == 1
}
