// Chooses a report's gaps: each is one feature, or two, that some open path has and no path that
// ran does. Each time, it takes the one that accounts for most of the open paths that are left.

import bitset { BitSet }

import ./features { Feature, Index }
import ./marks { Names }

// Returns each gap's features, in path order.
pub fn choose(
  index: Index,
  names: Names,
  ran: BitSet,
  take open: BitSet,
  most: Size,
) -> List<List<Feature>> {
  claim result.size <= most and every gap in result { never_ran(index, ran, gap) }

  var search = Search { index, ran, most, left: open }
  if search.is_over() { return [] }

  // A feature that never ran is a gap by itself, and leaves nothing for a pair with it to account
  // for. One that's on every path that ran has been tried with all the rest.
  var singles = List<Candidate>(), halves = List<Feature>()
  for feature in index.stretches().flat_map(stretch => contenders(names, stretch)) {
    covered = index.paths_with(feature)
    count = covered.count_shared(search.left)
    if count == 0 { continue }
    if not covered.has_any(ran) {
      singles.push(Candidate.of(names, [feature], count, order: singles.size))
    } else if not covered.has_all(ran) {
      halves.push(feature)
    }
  }

  search.take_from(singles, features => index.paths_with(features[0]))
  if not search.is_over() { search.take_pairs(names, halves) }
  take search.gaps
}

// A stretch's features always tie, so only a part whose text is first can be listed. Or one whose
// text goes on from that with a space or a lower byte can, as "a a and b" is before "a and b".
fn contenders(names: Names, stretch: [Feature]) -> List<Feature> {
  if stretch.size == 1 { return copy stretch }
  parts =
    stretch.filter(feature => feature is :part(_)).map(part => (part, "{names.mark_of(part)}"))
  first = parts.map(((_, text)) => text).min() else panic("two turns are never together")
  bound = "{first}!"
  parts.filter(((_, text)) => text < bound).map(((part, _)) => part)
}

// `left` has the open paths that no gap so far accounts for.
type Search {
  index: read Index,
  ran: read BitSet,
  most: Size,
  left: BitSet,
  gaps: List<List<Feature>> = [],
}
  claim @gaps.size <= @most and every gap in @gaps { never_ran(@index, @ran, gap) }

fn Search.is_over(self) -> Bool { @gaps.size >= @most or @left.is_empty() }

fn Search.take_pairs(edit self, names: Names, halves: [Feature]) {
  // Each set is used once for every other, so they're kept.
  var sets = Map<Feature, BitSet>()
  for feature in halves {
    invariant every key, set in sets {
      every number: Int { set.has(number) == @index.lists(key, number) }
    }

    covered = @index.paths_with(feature)
    if covered.has_any(@left) { sets[feature] = covered }
  }

  features = sets.keys()
  var pairs = List<Candidate>()
  for at, first in features {
    (first_ran, first_left) = (both(sets[first], @ran), both(sets[first], @left))
    for second in features[at + 1..] {
      invariant every pair in pairs { never_ran(@index, @ran, pair.features) }

      if sets[second].has_any(first_ran) { continue }
      count = sets[second].count_shared(first_left)
      if count > 0 {
        pairs.push(Candidate.of(names, [first, second], count, order: pairs.size))
      }
    }
  }

  @take_from(pairs, pair => both(sets[pair[0]], sets[pair[1]]))
}

// A candidate's count only falls as gaps are taken. So if the best one's is still right, no other
// needs to be counted again.
fn Search.take_from(
  edit self,
  take candidates: List<Candidate>,
  covered_by: pure fn([Feature]) -> BitSet,
) {
  proved require every candidate in candidates { never_ran(@index, @ran, candidate.features) }

  var waiting = Heap.of(candidates, goes_before)
  while not @is_over() and waiting.pop(goes_before) is some(best) {
    invariant every candidate in waiting.items() { never_ran(@index, @ran, candidate.features) }

    covered = covered_by(best.features)
    count = covered.count_shared(@left)
    if count == best.count {
      @left.remove_all(covered)
      @gaps.push(best.features)
    } else if count > 0 {
      waiting.push(Candidate { ..best, count }, goes_before)
    }
  }
}

// `count` is how many paths it would account for, when it was last counted. `order` only decides
// between two that read alike.
data Candidate { features: List<Feature>, count: Int, turns: Int, text: Text, order: Size }

fn Candidate.of(names: Names, take features: List<Feature>, count: Int, order: Size) -> Candidate {
  claim result.features == old features

  turns = features.count(feature => feature is :turn(_, _))
  text = marks.joined(features.map(feature => names.mark_of(feature)))
  Candidate { features, count, turns, text, order }
}

fn goes_before(a: Candidate, b: Candidate) -> Bool {
  (b.count, a.turns, a.text[..], a.order) < (a.count, b.turns, b.text[..], b.order)
}

pub fn both(take a: BitSet, b: BitSet) -> BitSet {
  var shared = a
  shared.retain_all(b)
  shared
}

pub spec fn never_ran(index: Index, ran: BitSet, features: [Feature]) -> Bool {
  every number: Int { not (ran.has(number) and index.covers(features, number)) }
}
