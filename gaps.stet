// Chooses a report's gaps: each is one feature, or two, that some open path has and no path that
// ran does. Each time, it takes the one that accounts for most of the open paths that are left.

import bitset { BitSet }

import ./features { Feature, Index }
import ./marks { Names }

// Returns each gap's features, in path order.
pub fn choose(
  index: Index,
  names: Names,
  ran: BitSet,
  take open: BitSet,
  most: Size,
) -> List<List<Feature>> {
  claim result.size <= most and every gap in result { never_ran(index, ran, gap) }

  var search = Search { index, ran, most, left: open }
  if search.is_over() { return [] }

  // A feature that never ran is a gap by itself, and leaves nothing for a pair with it to account
  // for. One that's on every path that ran has been tried with all the rest.
  stretches = index.stretches().map(features => Stretch.of(names, features))
  var singles = List<Candidate>(), halves = List<Size>()
  for at, stretch in stretches {
    covered = index.paths_with(stretch.best.feature)
    count = covered.count_shared(search.left)
    if count == 0 { continue }
    if not covered.has_any(ran) {
      singles.push(Candidate.of([stretch.best.feature], stretch.best.text, count, order: at))
    } else if not covered.has_all(ran) {
      halves.push(at)
    }
  }

  search.take_from(singles, single => index.paths_with(single.features[0]))
  if not search.is_over() { search.take_pairs(stretches, halves) }
  take search.gaps
}

data Named { feature: Feature, text: Text }

// A stretch's features are on the same paths, so it's searched as one, and only the rule for ties
// tells them apart. `contenders` are those with fewest turns, and `best` is the one of them whose
// text is first, which is listed alone or as the second of a pair.
data Stretch { contenders: List<Named>, best: Named }

fn Stretch.of(names: Names, features: [Feature]) -> Stretch {
  contenders = features
    .filter(feature => features.size == 1 or feature is :part(_))
    .map(feature => Named { feature, text: "{names.mark_of(feature)}" })
  best = contenders.min_by(named => named.text[..]) else panic("two turns are never together")
  Stretch { best: copy best, contenders }
}

// The contenders that could be the first of a pair, each with the pair's text as far as the second.
// That needn't be the best, as "a a and b" is before "a and b". The second only has a say between
// two where one's text begins the other's, so there are very few.
fn Stretch.openings(self) -> List<Named> {
  var sorted = @contenders.map(named => Named { ..named, text: "{named.text}{marks.joint}" })
  sorted.sort_by(named => named.text[..])

  var kept = 1
  while kept < sorted.size and sorted[kept].text.starts_with(sorted[kept - 1].text) { kept += 1 }
  sorted.truncate(kept)
  sorted
}

// `left` has the open paths that no gap so far accounts for.
type Search {
  index: read Index,
  ran: read BitSet,
  most: Size,
  left: BitSet,
  gaps: List<List<Feature>> = [],
}
  claim @gaps.size <= @most and every gap in @gaps { never_ran(@index, @ran, gap) }

fn Search.is_over(self) -> Bool { @gaps.size >= @most or @left.is_empty() }

fn Search.take_pairs(edit self, stretches: [Stretch], halves: [Size]) {
  // Each set is used once for every other, so they're kept.
  sets = halves.map(half => @index.paths_with(stretches[half].best.feature))
  var pairs = List<Candidate>(), sets_of = List<(Size, Size)>()
  for first, set in sets {
    (first_ran, first_left) = (both(set, @ran), both(set, @left))
    if first_left.is_empty() { continue }

    openings = stretches[halves[first]].openings()
    for second in first + 1..sets.size {
      if sets[second].has_any(first_ran) { continue }
      count = sets[second].count_shared(first_left)
      if count > 0 {
        pairs.push(Candidate.pair(openings, stretches[halves[second]].best, count, pairs.size))
        sets_of.push((first, second))
      }
    }
  }

  @take_from(pairs, pair => both(sets[sets_of[pair.order].0], sets[sets_of[pair.order].1]))
}

// A candidate's count only falls as gaps are taken. So if the best one's is still right, no other
// needs to be counted again.
fn Search.take_from(
  edit self,
  take candidates: List<Candidate>,
  covered_by: pure fn(Candidate) -> BitSet,
) {
  proved require every candidate in candidates { never_ran(@index, @ran, candidate.features) }

  var waiting = Heap.of(candidates, goes_before)
  while not @is_over() and waiting.pop(goes_before) is some(best) {
    invariant every candidate in waiting.items() { never_ran(@index, @ran, candidate.features) }

    covered = covered_by(best)
    count = covered.count_shared(@left)
    if count == best.count {
      @left.remove_all(covered)
      @gaps.push(best.features)
    } else if count > 0 {
      waiting.push(Candidate { ..best, count }, goes_before)
    }
  }
}

// `count` is how many paths it would account for, when it was last counted. `order` only decides
// between two that read alike.
data Candidate { features: List<Feature>, count: Int, turns: Int, text: Text, order: Size }

fn Candidate.of(take features: List<Feature>, text: Str, count: Int, order: Size) -> Candidate {
  claim result.features == old features

  turns = features.count(feature => feature is :turn(_, _))
  Candidate { features, count, turns, text, order }
}

fn Candidate.pair(openings: [Named], second: Named, count: Int, order: Size) -> Candidate {
  first = openings.min_by(opening => opening.text + second.text) else panic("there's an opening")
  Candidate.of([first.feature, second.feature], first.text + second.text, count, order)
}

fn goes_before(a: Candidate, b: Candidate) -> Bool {
  (b.count, a.turns, a.text[..], a.order) < (a.count, b.turns, b.text[..], b.order)
}

pub fn both(take a: BitSet, b: BitSet) -> BitSet {
  var shared = a
  shared.retain_all(b)
  shared
}

pub spec fn never_ran(index: Index, ran: BitSet, features: [Feature]) -> Bool {
  every number: Int { not (ran.has(number) and index.covers(features, number)) }
}
