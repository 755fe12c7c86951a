// Decides which of two gaps is listed first, and which of a stretch's features a gap is written
// with.

import ./features { Feature, Stretch, StretchId }
import ./marks { Names }

// `count` is how many paths a gap would account for, when it was last counted. The stretch that it
// begins with only decides between two that read alike.
pub data Rank { count: Int, turns: Int, text: Text, begins_with: StretchId }

pub fn Rank.of(features: [Feature], take text: Text, count: Int, begins_with: StretchId) -> Rank {
  Rank { count, turns: features.count(feature => feature is :turn(_, _)), text, begins_with }
}

pub fn Rank.goes_before(self, other: Rank) -> Bool {
  (other.count, @turns, @text[..], @begins_with)
    < (@count, other.turns, other.text[..], other.begins_with)
}

pub data Named { feature: Feature, text: Text }

// A stretch's features are on the same paths, so it's searched as one, and only the rule for ties
// tells them apart. `contenders` are those with fewest turns, and `best` is the one of them whose
// text is first, which is listed alone or as the second of a pair.
pub data Wording { contenders: List<Named>, best: Named }

pub fn Wording.of(names: Names, stretch: Stretch) -> Wording {
  contenders = stretch.features
    .filter(feature => stretch.features.size == 1 or feature is :part(_))
    .map(feature => Named { feature, text: "{names.mark_of(feature)}" })
  best = contenders.min_by(named => named.text[..]) else panic("two turns are never together")
  Wording { best: copy best, contenders }
}

// The contenders that could be the first of a pair, each with the pair's text as far as the second.
// That needn't be the best, as "a a and b" is before "a and b". The second only has a say between
// two where one's text begins the other's, so there are very few.
pub fn Wording.openings(self) -> List<Named> {
  var sorted = @contenders.map(named => Named { ..named, text: "{named.text}{marks.joint}" })
  sorted.sort_by(named => named.text[..])

  var kept = 1
  while kept < sorted.size and sorted[kept].text.starts_with(sorted[kept - 1].text) { kept += 1 }
  sorted.truncate(kept)
  sorted
}
